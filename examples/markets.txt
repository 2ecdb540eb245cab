# Calendars, parties and markets that the other examples share.

calendar London from 2027-01-01 to 2027-12-31 {
  weekend saturday, sunday
  holidays 2027-01-01, 2027-03-26, 2027-03-29, 2027-05-03, 2027-05-31, 2027-08-30,
           2027-12-27, 2027-12-28
}

calendar NewYork from 2027-01-01 to 2027-12-31 {
  weekend saturday, sunday
  holidays 2027-01-01, 2027-01-18, 2027-02-15, 2027-03-26, 2027-05-31, 2027-06-18,
           2027-07-05, 2027-09-06, 2027-11-25, 2027-12-24
}

party Bank, Client

currency GBP modified following London
currency USD modified following NewYork

observable FTSE following London
observable SPX following NewYork
observable TermSOFR preceding NewYork
