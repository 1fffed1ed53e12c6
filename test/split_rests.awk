# Prints a log of split rests with no reset, for every day of the years `first` to `last`.
BEGIN {
  print "start,end,status"
  split("31 28 31 30 31 30 31 31 30 31 30 31", days, " ")
  for (year = first; year <= last; year++) for (month = 1; month <= 12; month++) {
    for (day = 1; day <= days[month] + (month == 2 && year % 4 == 0); day++) {
      date = sprintf("%d-%02d-%02dT", year, month, day)
      print date "00:00Z," date "04:00Z,driving"
      print date "04:00Z," date "12:00Z,sleeper"
      print date "12:00Z," date "16:00Z,driving"
      print date "16:00Z," date "24:00Z,off_duty"
    }
  }
}
