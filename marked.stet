// Reads test fixtures whose positions are marked in the text itself.

pub module

import ./core/files

pub type Span = files.Span
pub type File = files.File
pub type InvalidSpan = files.InvalidSpan
