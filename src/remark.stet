// Something to tell the user about a line of a file. A reader fails with one if it can't go on.
pub data Remark { line: Int, message: Text }
