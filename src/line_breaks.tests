// The ways to break a line inside a quoted cell. A lone CR doesn't count when lines are numbered.
pub table LineBreak | written: Str | counted: Int {
  lf                | "\n"         | 1
  crlf              | "\r\n"       | 1
  cr                | "\r"         | 0
}
