// An invented lynx, with a fix every two hours, and at least one of each thing that can go wrong.
const bytes: [u8] = embed "sample.csv"

pub const text: Text = bytes.utf8_lossy()
