import test_tabs
import server/scenarios
import ./helpers { new_book, new_judge }
import ./main { play }

test "the plan downloads as a spreadsheet, in which no title can run as a formula"
    with scenarios, test_tabs {
  play(() => {
    (ann, bo) = (new_judge("ann"), new_judge("bo"))
    salt = new_book("Salt, Again", pages: 412, read_by: [copy ann, copy bo])
    bo.set_finished(salt, true)
    bo.step_back(new_book("=1+1", readers: 1))

    tab = ann.client.open_tab("/books")
    tab.click("Download")
    expect tab.downloads()[0].text().replace("\u{feff}", "").lines() == [
      "Title,Author,Pages,Readers needed,ann,bo",
      "\"Salt, Again\",Iris Vane,412,2,Reading,Finished",
      `"'=1+1","Iris Vane","100","1","","Stepped back"`,
    ]
  })
}
