// The proofs about case require this. It has no other inputs, so this settles it.
test "the tables agree with the unicode library's, on every character that's written" {
  expect tables_agree(each(Case.all))
}
