import test_tabs { css, open_blank_tab }
import ../driver { open_new_job }

with test_tabs

const price_rule = "The price has to be 0 or more, with at most two decimals"

test "a dial size may be as small as 0.01, and have the reader's decimal mark" {
  tab = open_blank_tab()
  (language, typed) = each(("en", "0.01"), ("en", " .01 "), ("fr", "0,01"))
  tab.set_language(language)
  tab.visit("/")
  tab.click("Start a job")
  tab.type("One turn of the dial", typed)
  tab.click("Report")
  expect tab.is_visible("0.01 gallons")
}

test "a dial can't be given a size of nothing" {
  tab = open_new_job()
  tab.type("One turn of the dial", "0")
  tab.focus("Address")
  tab.reload()
  expect tab.value("One turn of the dial") == "1.00"
}

test "a dial size that's refused is told what's allowed" {
  tab = open_new_job()
  tab.type("One turn of the dial", each("0.001", "0.125", "0.010", "0", "-1", "ten"))
  tab.focus("Address")
  expect tab.has_text(css("body"), "0.01 or more, with at most two decimals")
  expect tab.value("One turn of the dial") == "1.00"
  expect not tab.has_text(css("body"), "This isn't valid.")

  // It goes once the size is put right, and another field's mistake doesn't bring it back.
  tab.type("One turn of the dial", "10")
  tab.focus("Address")
  expect not tab.has_text(css("body"), "0.01 or more")
  tab.type("Price of 1,000 gal", "dear")
  tab.focus("Address")
  expect tab.has_text(css("body"), price_rule)
  expect not tab.has_text(css("body"), "0.01 or more")
}

test "a price that's refused is told what's allowed, and the old one is kept" {
  tab = open_new_job()
  tab.type("Price of 1,000 gal", "12")
  tab.focus("Address")
  for typed in ["dear", "-1", "0.125", "$5"] {
    tab.type("Price of 1,000 gal", typed)
    tab.focus("Address")
    expect tab.has_text(css("body"), price_rule)
      and not tab.has_text(css("body"), "This isn't valid.")
    expect tab.value("Price of 1,000 gal") == "12.00"
  }

  tab.type("Price of 1,000 gal", each("0", "0.12", ""))
  tab.focus("Address")
  expect not tab.has_text(css("body"), price_rule)
}
