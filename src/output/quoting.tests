test quoted_if_needed {
  "billing.zip_code-2" => "billing.zip_code-2"
  "New York"           => `"New York"`
  "Zürich"             => `"Zürich"`
  `12" \ 2`            => `"12\" \\ 2"`
  "a\u{a0}b"           => `"a\u{a0}b"`
}
