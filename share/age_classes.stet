pub table Division | title: Str {
  girls            | "Girls"
  boys             | "Boys"
}
