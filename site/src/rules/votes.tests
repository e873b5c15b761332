expect Votes { harbor: 30, upland: 70 }.lead(:harbor) == -40
expect Votes { harbor: 30, upland: 70 }.leader() == Party.upland
expect Votes { harbor: 5, upland: 5 }.leader() is none
expect Votes { harbor: 2, upland: 1 }.share(:harbor) == 667
expect Votes {}.share(:harbor) is none

test "someone 200 behind needs 600 of the last 1,000" {
  expect ballots_to_catch_up(200, 1000) == 600
  expect share_to_catch_up(200, 1000) == 600
}

test "half a ballot, or part of a tenth of a percent, is rounded up" {
  expect ballots_to_catch_up(201, 1000) == 601
  expect share_to_catch_up(1, 7) == 572
}

test "a deficit that equals what's out can still be made up, and one more can't" {
  expect share_to_catch_up(500, 500) == whole
  expect share_to_catch_up(501, 500) is none
}

test "someone who can't be caught needs nothing" {
  expect share_to_catch_up(-900, 500) == 0
  expect share_to_catch_up(0, 0) == 0
}
