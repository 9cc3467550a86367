stet 55 sha384:26ddffcae810c9e652173bd82c143449b901fbec22662ef3d37be99e9c436ea6b13803723d2f2c6d0cbd96cded67af8a

// All that this program may access. If its code needs more, stet check says what to add.
limits src/main.stet
  may listen on ($HOST or 127.0.0.1):($PORT or 8080)
  may connect to $DATABASE_URL

  // One file says which rows a statement can reach. Plain SQL can reach any (stet doc POSTGRES).
  only src/access may use server/tables

  // The module that serves agents has no way to the bags, nor the handlers' to the reports.
  only src/bags may use src/access.bags, src/access.bags_to_describe
  only src/reports may use src/access.reports, src/access.reports_to_file
  only src/bags, src/matches, src/rejections, src/releases may use src/access.bags_to_decide
  only src/matches, src/rejections, src/releases may use src/access.reports_to_decide

  // A release is only saved from a Candidate, in this module.
  only src/releases may use src/access.releases, src/access.mark_matched

  // An entry is only saved along with its terms' readings, in this module.
  only src/entries may use src/access.entries, src/access.reserved_terms
  only src/entries may use src/access.all_entries, src/access.all_reserved_terms
  nobody may use db.unchecked
