import ./samples { over }

test "a stretch is divided where the other list has it, under the same limit only" {
  all = [over(:workday, 0h, 6h), over(:driving, 1h, 3h), over(:workday, 8h, 10h)]
  in_berth = [over(:week, 0h, 9h), over(:workday, 1h, 2h), over(:workday, 5h, 9h)]
  expect divide(all, in_berth) == Divided {
    firm: [over(:workday, 1h, 2h), over(:workday, 5h, 6h), over(:workday, 8h, 9h)],
    possible: [
      over(:workday, 0h, 1h),
      over(:driving, 1h, 3h),
      over(:workday, 2h, 5h),
      over(:workday, 9h, 10h),
    ],
  }
}

test "minutes that touch are joined within each list" {
  all = [over(:week, 0h, 1h), over(:week, 1h, 4h)]
  expect divide(all, [over(:week, 2h, 3h), over(:week, 3h, 5h)])
    == Divided { firm: [over(:week, 2h, 4h)], possible: [over(:week, 0h, 2h)] }
}
