// The phrasebook's chapters, in the order that an agent would explain them.
pub table Topic | label: Str {
  cover         | "How cover works"
  buying        | "Buying cover"
  payouts       | "Payouts"
  help          | "Getting help"
}
