expect parse("1970-01-01T01:30Z") == 90
expect parse("1969-12-31 17:59:00-06:00") == -1
expect parse("2027-02-29T06:00Z") fails :not_a_time
expect parse("2027-01-08T06:00") fails :no_offset
expect parse("2027-01-08T06:00:01Z") fails :partial_minute
expect parse("2027-01-08T06:00:00.000000001Z") fails :partial_minute
expect parse("2027-01-08T06:00+01:00:30") fails :not_a_time
expect parse("9999-01-01T00:00Z") fails :out_of_range
