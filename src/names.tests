test "names that a person would tell apart are different, and a name may be repeated" {
  names: List<Text> = [
    "Zoe", "Zoë", "Jo Ann", "Joann", "Jo-Ann", "C", "C++", "7", "007", "李", "林",
  ]
  expect find_look_alikes(names + names) is none
}
