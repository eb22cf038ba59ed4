test "a straight mark after a dash starts a pair, but prints as a closing one" {
  expect opens_quotation('—', '"', 'B', none) and nested('"', '—') == '’'
}
