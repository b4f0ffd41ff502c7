import ./findings { Criteria }
import ./fixtures { court, tickets_of, usual_reach }

fn drawn(tower: Size, more: [Text] = []) -> Text {
  list = tickets_of(
    more + [
      "a 0 East 3 A ceiling - 1000",
      "b 1 East 5 A ceiling - 20",
      "c 2 East 6 B ceiling - 3",
      "d 100 East 3 A backflow - 500",
      "e 100 East 2 A backflow - 7",
      "f 0 East 7 C window - 9",
      "g 0 West 1 A ceiling - 40",
    ]
  )
  criteria = Criteria { reach: usual_reach, repeat_days: 365 }
  draw(court(), tower, findings.analyze(court(), list, criteria)).trim_end()
}

test "a tower is drawn from the top, with each hot spot on its own stack" {
  expect drawn(0) == """
    Floor  A  B  C    S1     S2  F1  North       HK$
        7  .     1    |      |       :          9.00
        R             |      |       :
        6  .  1  .    #1     |       :          3.00
        5  1  .  .    #1     |   |   :         20.00
        3  2  .  .    #1,#2  |   |   :      1,500.00
        2  1  .  .    #2     |   |   :          7.00
        1  .  .  .    |      |       :
    """
}

test "a floor's hot spots are listed by rank, and not by date" {
  third_and_fourth_flats: List<Text> = ["h 100 East 1 A backflow", "i 100 East 1 B backflow"]
  expect drawn(0, third_and_fourth_flats).contains("3  2  .  .    #1,#2  |")
}

test "a tower shows only its own tickets" {
  expect drawn(1) == """
    Floor  A    S1    HK$
        2  .    |
        1  1    |   40.00
    """
}
