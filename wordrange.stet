// Ranges of machine integers that may wrap past the largest value.

pub module

import ./words

pub type Width = words.Width
pub type Reading = words.Reading
