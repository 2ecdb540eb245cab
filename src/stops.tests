// What a `stop` holds back, and where one may stand.
import server/scenarios { CommandResult }
import ./main { expect_result, refusal }
import ./outcomes { outcome }

test "a stop in one round holds back the later rounds" {
  body = `for d in DATES { Bank pays Client USD 1 on d if SPX(d) > 1 { stop } }`
  expect outcome(body.replace("DATES", "[2027-06-01, 2027-06-02]")) == "06-01 06-02"
  expect outcome(body.replace("DATES", "[2027-06-02, 2027-06-01]")) == "06-02 06-01!"
}

test "a decision that can be passed by is needed only if it's reached" with scenarios {
  input = `
    currency USD
    observable S

    contract either {
      if S(2027-06-01) > 100 {
        Client chooses on 2027-06-15 { exercise {} lapse { stop } }
      } else {
        Client chooses on 2027-06-15 { exercise { stop } lapse {} }
      }
      Bank pays Client USD 1 on 2027-07-01
    }
    contract certain {
      if S(2027-06-01) > 100 {
        Client chooses on 2027-06-15 { exercise {} lapse { stop } }
      } else { stop }
      Bank pays Client USD 1 on 2027-07-01
    }
    `
  expected = `
    contract either: accepted

      2027-06-15  Client chooses
        at book.txt:6:5
        needs S on 2027-06-01, for a condition

      2027-06-15  Client chooses
        at book.txt:8:5
        needs S on 2027-06-01, for a condition

      2027-07-01  Bank pays Client USD 1
        at book.txt:10:3
        amount known from the start
        needs S on 2027-06-01, for a condition
        needs the decision of Client on 2027-06-15, to be exercise, if it's reached
        needs the decision of Client on 2027-06-15, to be lapse, if it's reached

    contract certain: accepted

      2027-06-15  Client chooses
        at book.txt:14:5
        needs S on 2027-06-01, for a condition

      2027-07-01  Bank pays Client USD 1
        at book.txt:16:3
        amount known from the start
        needs S on 2027-06-01, for a condition
        needs the decision of Client on 2027-06-15, to be exercise

    2 accepted, 0 rejected

    `
  expect_result(input, CommandResult { exit_code: 0, stdout: expected })
}

test "a late decision is an error even if it may not be reached" with scenarios {
  input = `
    currency USD
    observable S

    contract offer {
      Bank chooses on 2027-06-01 {
        offer {
          Client chooses on 2027-06-15 { redeem { stop } hold {} extend {} }
          Bank pays Client USD 2 on 2027-06-16
        }
        wait {}
      }
      Client chooses on 2027-06-14 { yes {} no {} }
    }
    `
  expected = `
    contract offer: REJECTED

      2027-06-01  Bank chooses
        at book.txt:5:3
        needs nothing

      2027-06-15  Client chooses
        at book.txt:7:7
        needs the decision of Bank on 2027-06-01, to be offer

      2027-06-16  Bank pays Client USD 2
        at book.txt:8:7
        amount known from the start
        needs the decision of Bank on 2027-06-01, to be offer
        needs the decision of Client on 2027-06-15, not to stop

      2027-06-14  Client chooses
        at book.txt:12:3
        needs the decision of Bank on 2027-06-01, not to stop
        needs the decision of Client on 2027-06-15, not to stop, if it's reached
        error: depends on the decision of Client on 2027-06-15, 1 day later
          decided at book.txt:7:7

    0 accepted, 1 rejected

    `
  expect_result(input, CommandResult { exit_code: 1, stdout: expected })
}

fn lost_stop(place: Str, name: Str) -> Text {
  "{place}: `{name}` has a `stop` but no payment or choice, and a `stop` ends only its own template or contract"
}

test "a knock-out that's moved into a template is refused" with scenarios {
  input = `
    currency USD
    observable S

    template ko(d) { if S(d) > 120 { stop } }
    contract moved {
      include ko(2027-12-15)
      Bank pays Client USD 1 on 2027-06-15
    }
    `
  expect_result(input, refusal(lost_stop("book.txt:6:3", "ko")))
}

test "a contract that only stops can't be included" with scenarios {
  input = `
    currency USD
    observable S

    contract barrier { for d in [2027-09-15, 2027-12-15] { if S(d) > 120 { stop } } }
    contract note {
      include barrier
      Bank pays Client USD 1 on 2027-06-15
    }
    `
  expect_result(input, refusal(lost_stop("book.txt:6:3", "barrier")), "--brief")
}

test "a lost knock-out in a template says where the template was used" with scenarios {
  input = `
    currency USD
    observable S

    template ko(d) { if S(d) > 120 { stop } }
    template note(exit) { include exit(2027-12-15) Bank pays Client USD 1 on 2027-06-15 }
    contract c { include note(ko) }
    `
  expect_result(input, refusal(lost_stop("book.txt:5:23", "exit") + "\n  used at book.txt:6:22"))
}

test "a stop is allowed beside a payment or a choice, or where it isn't included" with scenarios {
  input = `
    currency USD
    observable S

    template unused(d) { if S(d) > 120 { stop } }
    template blank(d) {}
    template coupon(d) { Bank pays Client USD 5 on d }
    template guarded(d) { if S(d) > 120 { stop } include coupon(d) }
    template callable(d) { Bank chooses on d { call { stop } wait {} } }
    contract alone { if S(2027-12-15) > 120 { stop } }
    contract whole {
      include blank(2027-12-15)
      include guarded(2027-12-15)
      include callable(2027-12-15)
      Client pays Bank USD 1 on 2027-06-15
    }
    `
  expected = `
    contract alone: accepted

    contract whole: accepted

      2027-12-15  Bank pays Client USD 5
        at book.txt:6:22
        amount known from the start
        needs S on 2027-12-15, for a condition

      2027-12-15  Bank chooses
        at book.txt:8:24
        needs nothing

      2027-06-15  Client pays Bank USD 1
        at book.txt:14:3
        amount known from the start
        needs nothing

    2 accepted, 0 rejected

    `
  expect_result(input, CommandResult { exit_code: 0, stdout: expected })
}

test "a knock-out that pays a rebate isn't refused, and stops nothing outside itself"
    with scenarios {
  input = `
    currency USD
    observable S

    template ko(d) {
      if S(d) > 120 {
        Bank pays Client USD 2 on d
        stop
      }
    }
    contract rebate {
      include ko(2027-12-15)
      Bank pays Client USD 1 on 2027-06-15
    }
    `
  expected = `
    contract rebate: accepted

      2027-12-15  Bank pays Client USD 2
        at book.txt:6:5
        amount known from the start
        needs S on 2027-12-15, for a condition

      2027-06-15  Bank pays Client USD 1
        at book.txt:12:3
        amount known from the start
        needs nothing

    1 accepted, 0 rejected

    `
  expect_result(input, CommandResult { stdout: expected })
}
