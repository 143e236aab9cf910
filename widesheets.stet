// Cuts a table that's too wide and too long for one sheet of paper into a grid of pages.

pub module

part sheet, problem
