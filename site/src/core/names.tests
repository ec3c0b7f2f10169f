test "a team isn't let in twice by a second space" {
  expect read_list("Red Sox\nRed  Sox") fails BadName {
    advice: "The name Red Sox is already in use.",
  }
}
