test written {
  "None"             => `"None"`
  "TIED"             => `"TIED"`
  "None of these"    => `"None of these"`
  "Strict oR loose"  => `"Strict oR loose"`
  "a\u{a0}or\u{a0}b" => "\"a\u{a0}or\u{a0}b\""
  "Nonetheless"      => "Nonetheless"
  "Error first"      => "Error first"
  "and/or"           => "and/or"
  `"None"`           => `"None"`
}
