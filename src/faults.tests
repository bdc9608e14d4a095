test quoted {
  "é 'a'"      => "`é 'a'`"
  "a\r\n\t\\n" => "`a\\r\\n\\t\\\\n`"
  "\u{1b}[2J"  => "`\\u\{1b}[2J`"
}
