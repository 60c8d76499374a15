test "names that a person would tell apart are different, and a name may be repeated" {
  names: List<Text> = [
    "Zoe", "Zoë", "Jo Ann", "Joann", "Jo-Ann", "O'Neil", "ONeil", "C", "C++", "李", "林",
    "7", "70", "700", "0", "A7", "A07", "0A7", "07.5", "7.5", "0 7",
  ]
  expect find_look_alikes(names + names) is none
}
