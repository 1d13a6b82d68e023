// The example's two files, for tests to read or to change.
const model_file: [u8] = embed "../example/village.ili"
const transfer_file: [u8] = embed "../example/village.itf"

pub fn model_text() -> Text { model_file.utf8_lossy() }

pub fn transfer_text() -> Text { transfer_file.utf8_lossy() }
