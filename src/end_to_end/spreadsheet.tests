// Files as an office's spreadsheet saves them, with a byte-order mark, CR LF and quoted remarks.
import server/scenarios
import ../main { Files }

const exported = Files {
  layout: """
    \{
      "estate": "海景花園",
      "kinds": [\{"name": "污水渠", "problems": ["天花滲水"]}],
      "towers": [
        \{
          "name": "第一座",
          "floors": ["地下", "1", "2", "3", "5"],
          "flats": ["甲", "乙"],
          "stacks": [
            \{"name": "東渠", "kind": "污水渠", "flats": ["甲"]},
            \{"name": "西渠", "kind": "污水渠", "flats": ["乙"]}
          ]
        }
      ]
    }
    """,
  tickets: "\u{feff}Cost, ID ,Reported,Tower,Floor,Flat,Problem,Repaired,備註\r\n"
    + "1200.5,R1,2026-03-01,第一座,3,甲,天花滲水,2026-03-04,"
    + "\"陳先生, 請先致電\n4\"\" pipe\"\r\n"
    + ",,,,,,,,\r\n"
    + ", R2 ,2026-03-09,第一座, 5 ,甲,天花滲水,,\r\n"
    + "300,R3,2026-03-10,第一座,1,乙,天花滲水,,\r\n",
  works: "Name,Tower,ID,Cost,Finished,Ordered,To,From,備註\r\n"
    + "東渠,第一座,W1,18000,2026-03-20,2026-03-11,5,3,\"換喉, 4\"\" pipe\"\r\n",
}

test "an export may have Chinese names, reordered columns and a two-line remark" with scenarios {
  expected = """
    海景花園: leak hot spots
    ========================
    Tickets reported from 2026-03-01 to 2026-03-10.

                              Tickets       HK$
    In hot spots                    2  1,200.50
    Separate complaints             1    300.00
    Not from a stack or wall        0      0.00
    Total                           3  1,500.50

    Not billed yet: 1 ticket.

    Action list
    ===========
    Quiet means no call for more than 90 days, counted to 2026-03-10.

    Tower   Name  Kind    Hot spots       HK$  Status    Flats waiting  Last call   See
    第一座  東渠  污水渠          1  1,200.50  repaired              0  2026-03-09  #1

    Shared works
    ============
    Works on the stacks and walls themselves, and the hot spots that came back after them.

    Work  Tower   Name  Floors      Ordered     Finished          HK$  Came back
    W1    第一座  東渠  3/F to 5/F  2026-03-11  2026-03-20  18,000.00  -

    These works cost HK$18,000.00, which isn't in the totals above.

    Hot spots
    =========
    Complaints on one stack or wall are linked if at most 30 days and 1 floor apart.
    A hot spot needs two flats or more. It's a place to inspect, not a diagnosis.

    #1 第一座, stack 東渠 (污水渠)
       Status: repaired.
       2 flats, 2 tickets, HK$1,200.50, from 2026-03-01 to 2026-03-09.
       Flats with complaints: 2 of 5 (40.0%) on this stack, 1 of 5 (20.0%) on similar ones.

       Ticket  Reported    Flat    Problem          HK$
       R1      2026-03-01  3/F 甲  天花滲水    1,200.50
       R2      2026-03-09  5/F 甲  天花滲水  not billed

    Repeat repairs
    ==============
    The same problem in the same flat, within 365 days after a repair.

    None found.

    Stacks and walls
    ================
    Flats with a complaint that each may have caused, beside the others of its kind.

    Tower   Name  Kind             Flats         Similar  Ratio
    第一座  東渠  污水渠  2 of 5 (40.0%)  1 of 5 (20.0%)   2.0x
    第一座  西渠  污水渠  1 of 5 (20.0%)  2 of 5 (40.0%)   0.5x

    Towers
    ======
    Under a flat:           its number of tickets, . for none, blank if there's no such flat
    Under a stack or wall:  #1 where hot spot 1 is, and otherwise | for a stack and : for a wall
    Under HK$:              what the floor's tickets cost

    第一座
       Floor  甲  乙    東渠  西渠       HK$
           5  1   .     #1    |         0.00
           3  1   .     #1    |     1,200.50
           2  .   .     |     |
           1  .   1     |     |       300.00
        地下  .   .     |     |
    """
  expect exported.printed("--works works") == "{expected}\n"
}
