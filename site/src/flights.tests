import json
import test_tabs { BrowserTab, css, open_tab, role, wait }
import ./helpers { choose_flight, gauges, go_to_title, land_on_terrace, open_game, walnut }
import ./rules/gallery { Gallery }

with test_tabs

fn saved_with(level: Level, rug: Rug) -> Text {
  var gallery = Gallery {}
  gallery.keep_if_best(level, rug)
  json.encode(gallery)
}

fn notes(tab: BrowserTab) -> List<Text> { tab.texts(css("nav small")) }

test "each card starts its own flight" {
  set_time_limit(120s)
  tab = open_game()
  for level in Level.all {
    choose_flight(tab, level.title)
    expect tab.texts(css("h1")) == [level.title]
    expect gauges(tab).lanterns == "0 of {[3, 3, 4, 4, 5, 4][Int(level)]}"
    expect gauges(tab).cut_off is none
  }
}

test "a landed rug outlasts a reload, and Take off goes on to the next flight" {
  set_time_limit(120s)
  tab = open_game()
  land_on_terrace(tab)
  share = tab.texts(css(".share strong"))[0]
  tab.reload()
  expect notes(tab)[..2] == [share, "Not landed yet"] and tab.is_visible(role(:img, "1 star"))
  tab.click("Take off")
  expect tab.texts(css("h1")) == ["Lamp Sellers' Alleys"]
}

test "a worse landing leaves the gallery as it was, even if another tab has just filled it" {
  set_time_limit(120s)
  tab = open_game()
  best = saved_with(:palace_gate, Rug { stars: 2, cells: all_cells[..257] })
  tab.store(:local, "gallery", best)
  land_on_terrace(tab)
  expect tab.count(css(".landing li.met")) == 1 and tab.stored(:local, "gallery") == some(best)
}

test "a rug that's landed in another tab is shown, with just the stitches that it kept" {
  set_time_limit(120s)
  tab = open_game()
  go_to_title(tab)
  first_rug = css("nav button:first-child canvas")
  stitch = tab.bounding_box(first_rug).width / 26.0
  expect tab.color_at(first_rug, 4.0 * stitch, 25.8 * stitch) == walnut

  tab.store(:local, "gallery", saved_with(:palace_gate, Rug { stars: 2, cells: all_cells[..257] }))
  wait(200ms)
  expect notes(tab)[0] == "50%" and tab.count(css(".won")) == 2
  expect tab.color_at(first_rug, 4.0 * stitch, 25.8 * stitch) != walnut
}

test "a gallery that can't be read counts as an empty one" {
  set_time_limit(120s)
  tab = open_tab("/")
  tab.store(:local, "gallery", `{"rugs": {"alleys": {"stars": 9, "cells": [9999]}}}`)
  tab.reload()
  expect notes(tab) == List.filled(6, "Not landed yet")
}
