// Captures what a run writes, from whichever thread.
pub locked port Output = Written { add, text, take_text }
pub data Written { bytes: List<u8> = [] }

pub fn Written.add(edit self, more: [u8]) { @bytes.extend(more) }

pub fn Written.text(self) -> Text { @bytes.utf8_lossy() }

// Leaves nothing written, for the test's next run.
pub fn Written.take_text(edit self) -> Text { @bytes.take().utf8_lossy() }

// A writer for a run.
pub fn write(more: [u8]) { Output.add(more) }

// A test's own writer fails with this.
pub data DiskFull {}
