// This module's tests are in test/, in a file for each subject. These lend them what's private.

pub fn margin_db_for(size: Size) -> F64 { margin_db(size) }

pub const reserved_rows = max_reserved_rows

pub fn frame_bytes_held(decoder: Decoder) -> Size { decoder.frame.size }

pub fn rows_held(decoder: Decoder) -> Size { decoder.choices.size }
