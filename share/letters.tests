test "acronyms come in many shapes" {
  expect is_acronym(
    each("PO", "P&L", "SaaS", "Q3", "5G", "CI/CD", "U.S.", "TÜV", "COVID-19", "ООО")
  )
}

test "ordinary words, numbers and phrases aren't acronyms" {
  expect not is_acronym(
    each("", "I", "It", "po", "2027", "P O", "PO&", "&PO", "P&&L", "PO!", "PO..")
  )
}

expect is_acronym("A".repeat(16)) and not is_acronym("A".repeat(17))

test "case, dots and a plural make no difference to the key" {
  expect key_of(each("POC", "PoC", "P.O.C.", "POCs", "PoCs", "POCs.")) == "POC"
}

test "several purchase orders aren't a point of sale" {
  expect key_of("POs") == "PO" and key_of("POS") == "POS" and key_of("DevOps") == "DEVOPS"
}
