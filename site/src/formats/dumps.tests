fn samples_of(contents: Contents, name: Str) -> List<(Instant, Counts, Int)> {
  received = contents.by_sensor.get(name) else return []
  received.map(one => (one.time, one.counts, one.line))
}

test "a dump can have a line for each sample" {
  contents = read("2,A,10\n1,B,20\n1,A,30", 0)
  expect samples_of(contents, "A") == [(2000, 10, 1), (1000, 30, 3)]
  expect contents.sample_count() == 3 and contents.problems.is_empty()
}

test "each heading sets the layout below it, and a blank cell is no sample" {
  contents = read("Time (UTC),A,B\n1,10,\ntime,B,A\n2,20,30\ntime,channel,raw\n3,7,40", 0)
  expect samples_of(contents, "A") == [(1000, 10, 2), (2000, 30, 4)]
  expect samples_of(contents, "B") == [(2000, 20, 4)]
  expect samples_of(contents, "7") == [(3000, 40, 6)]
  expect contents.problems.is_empty()
}

test "a second file's byte order mark doesn't hide its heading" {
  contents = read("\u{feff}time,A,B\n1,10,20\n\u{feff}time,B,A\n2,21,11", 0)
  expect samples_of(contents, "A") == [(1000, 10, 2), (2000, 11, 4)]
  expect contents.problems.is_empty()
}

test "lines may end with just a carriage return" {
  contents = read("time,A\r1,10\r2,11\r", 0)
  expect samples_of(contents, "A") == [(1000, 10, 2), (2000, 11, 3)]
}

test "a damaged line is reported, and none of it is used" {
  contents = read("time,A,B\n1,10,2#\n2,10\n3,10,20", 0)
  expect contents.problems.map(problem => problem.line) == [2, 3]
  expect samples_of(contents, "A") == [(3000, 10, 4)]
}

test "two columns without their heading aren't taken for sensors named by numbers" {
  contents = read("1,{each("2011", "0x7DB", "NaN")},2300", 0)
  expect contents.sample_count() == 0 and contents.problems.size == 1
}

test "a ground station's message isn't taken for a heading" {
  contents = read("time,A,B\ntimeout lost lock\n3,10,20", 0)
  expect contents.by_sensor.keys() == ["A", "B"] and contents.problems.size == 1
}

test "below a heading that wasn't understood, counts don't go to the wrong sensors" {
  heading = each("met,B,A", "tme,C,A", ",B,C")
  contents = read("time,A,B\n1,10,20\n{heading}\n2,21,11\ntime,B,A\n3,22,12", 0)
  expect samples_of(contents, "A") == [(1000, 10, 2), (3000, 12, 6)]
  expect samples_of(contents, "B") == [(1000, 20, 2), (3000, 22, 6)]
  expect contents.problems.map(problem => problem.line) == [3, 4]
}

test "nor do they below one that's damaged, joined to the line above, or names other sensors" {
  heading = each(`"time,B,A`, "timeB,A", "1,10,20time,B,A", "met,C,D")
  contents = read("time,A,B\n1,10,20\n{heading}\n2,21,11", 0)
  expect samples_of(contents, "A") == [(1000, 10, 2)]
  expect contents.problems.map(problem => problem.line) == [3, 4]
}

test "it makes no difference that the damaged heading's names begin with digits" {
  heading = each("1200,100,200time,3V3_REG,5V_REG", ",3V3_REG,5V_REG")
  contents = read("time,A,B\n600,100,200\n{heading}\n1800,700,800", 0)
  expect samples_of(contents, "A") == [(600_000, 100, 2)]
  expect samples_of(contents, "B") == [(600_000, 200, 2)] and contents.sample_count() == 2
  expect contents.problems.map(problem => problem.line) == [3, 4]
}

test "nor are counts taken for a channel's number below one" {
  contents = read("time,id,raw\n1,21,20\nmet,C,D\n2,21,11", 0)
  expect samples_of(contents, "21") == [(1000, 20, 2)]
  expect contents.problems.map(problem => problem.line) == [3, 4]
}

test "a message that begins like a heading doesn't rename the columns" {
  contents = read("time,A,B\n1,10,20\ntime sync lost\n2,11,21", 0)
  expect contents.by_sensor.keys() == ["A", "B"]
  expect contents.problems.map(problem => problem.line) == [4]
  expect contents.problems[0].message.starts_with("Line 3 ")
}

test "nor does it stop the lines that name their own sensors" {
  expect read("1,A,10\ntime sync lost\n2,A,11", 0).sample_count() == 2
}

test "a line that names a sensor but moves no column costs only itself" {
  contents = read("time,A,B\n{each("tme,A,B", "lost lock on A", "3,A,10")}\n4,10,20", 0)
  expect samples_of(contents, "A") == [(4000, 10, 3)]
  expect contents.problems.map(problem => problem.line) == [2]
}

test "so does a line of samples that's cut short, or run into the next" {
  damaged = each("2027-01-05T1", "01-05T10:30:00Z,10,NaN", "2,10,203,-11,0x15", "2,10,ERR")
  between = each(",", " ")
  contents = read("time,A,B\n{damaged}\n4,10,20".replace(",", between), 0)
  expect samples_of(contents, "A") == [(4000, 10, 3)]
  expect contents.problems.map(problem => problem.line) == [2]
}

test "the columns are still read below two lines that ran together, or a damaged time" {
  damaged = each("1200,100,2001500,300,400", "12x0,100,200", "2027/01/05 10:30:00,100,200")
  contents = read("time,A,B\n600,100,200\n{damaged}\n1800,700,800", 0)
  expect samples_of(contents, "A") == [(600_000, 100, 2), (1_800_000, 700, 4)]
  expect samples_of(contents, "B") == [(600_000, 200, 2), (1_800_000, 800, 4)]
  expect contents.problems.map(problem => problem.line) == [3]
}

test "so they are where the times are spelled in rarer ways" {
  time = each("1.8e9", "1.799145E+09", "2027-W01-2T10:30Z", "2027-01-05T10:30+01:00[Europe/Paris]")
  contents = read("time,A,B\n{time},100,{each("200", "-2", "0xFF")}{time},300,400\n1800,700,800", 0)
  expect contents.problems.map(problem => problem.line) == [2] and contents.sample_count() == 2
}

test "any text can be read" (text: Text) {
  expect read(text, 0).problems.size <= cells.with_line_feeds(text).lines().size
}
