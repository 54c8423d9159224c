test "more stars beat a quicker time, which breaks a tie" {
  var progress = Progress {}
  progress.record(:dev, Score { stars: 2, seconds: 170, route: "slow" })
  progress.record(:dev, Score { stars: 2, seconds: 160, route: "quick" })
  progress.record(:dev, Score { stars: 2, seconds: 160, route: "just as quick" })
  progress.record(:dev, Score { stars: 2, seconds: 165, route: "middling" })
  progress.record(:dev, Score { stars: 1, seconds: 90, route: "singed" })
  expect progress.best(:dev)?.route == some("quick")
  expect progress.best(:pip) is none
}
