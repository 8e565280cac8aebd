import test_tabs { css, open_tab }

with test_tabs

test "a job is kept across a reload, and listed until it's deleted" {
  tab = open_tab("/")
  tab.click("Start a job")
  tab.type("Address", "12 Alder Lane")
  tab.reload()
  expect tab.texts(css("h1")) == ["12 Alder Lane"]

  tab.click("Jobs")
  tab.click("Start a job")
  expect tab.value("Address") == ""
  tab.click("Jobs")
  expect tab.texts(css(".list .link")) == ["Job 2", "12 Alder Lane"]

  tab.click("Delete Job 2")
  tab.click("Cancel")
  tab.click("Delete 12 Alder Lane")
  tab.click("Delete")
  expect tab.texts(css(".list .link")) == ["Job 2"]
}
