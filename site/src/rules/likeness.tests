fn are_alike(a: Str, b: Str) -> Bool { Outline.of(a).is_like(Outline.of(b)) }

test "a slip, a title or punctuation doesn't hide a duplicate" {
  expect are_alike(
    "Blue door",
    each("Blue dor", "Bleu door", "blue-door", "Blue doors", "Bluedoor"),
  )
  expect are_alike("The Patel family", "Mrs. Patel") and are_alike("Zoë's", "Zoes")
}

test "neighbors and short names aren't taken for duplicates" {
  expect not are_alike("Flat 12", "Flat 13") and not are_alike("Jo", "Mo")
  expect not are_alike("Blue door", "Red door") and not are_alike("The family", "Mr")
}
