import ./fixtures { Sketch, misread_page }
import ./page { Page }

// The map, with # for any character that has dots.
fn picture(app: App) -> Text {
  var frame = Frame.new((23, 8)), text = ""
  draw(edit frame, app)
  for char in frame.text().chars {
    text.push_char(if char is '⠁'..='⣿' { '#' } else { char })
  }

  text.trim_end()
}

test "the map has the cuts so far, and the one under the cursor" {
  var app = App.new(misread_page())
  app.step_forward()
  expect picture(app) == """
    ### ####### #######

    ───────────────────────
    ### ####    ### ###
    ########    ##########
    #### ##     #### #####
    ───────────────────────
    ### ######  #### #####
    """

  app.move_cursor(1)
  expect picture(app) == """
    ### ####### #######

    ───────────────────────
    ### ####   │### ###
    ########   │##########
    #### ##    │#### #####
    ### ###### │#### #####
    ### ###### │#### #####
    """

  app.is_zoomed = true
  expect picture(app) == """

               │
    ### ####   │### ###
    #### ##    │#### ######
               │
    ### ###### │#### ######
    ### ###### │#### ######
    """
}

test "printed lines are drawn" {
  expect picture(App.new(fixtures.drawn("aaaaaaaaaa\n\n\n\nbb\n----\nbb"))).contains("┈┈┈")
}

test "any page fits any frame" (
  sketch: Sketch,
  columns: fixtures.Position,
  rows: fixtures.Position,
) {
  var app = App.new(sketch.page())
  app.step_forward()
  for is_zoomed in [false, true] {
    app.is_zoomed = is_zoomed
    var frame = Frame.new((columns, rows))
    draw(edit frame, app)
    expect frame.text().is_blank() == (columns == 0 or rows == 0)
  }
}

// The cursor is on the last choice, which is a blocked gutter if the page has one.
fn at_last_choice(page: Page) -> App {
  var app = App.new(page)
  app.move_cursor(app.cursor().1)
  app
}

test "a cut breaks off at a word in its way, and the cuts beyond stop short of it" {
  column = "aaaaaaaaaa   bbbbbbbbbbbbbbbbbbbb\n".repeat(5)
  var app = at_last_choice(fixtures.drawn(column + "aaaaaaaaaaaaaaaaaaaa\n" + column))
  _ = app.choose()
  app.step_forward()
  expect picture(app) == """
    #######│###############
    #######│###############
    #######│###############
    ##############─────────
    ####### ###############
    #######│###############
    #######│###############
    #######│###############
    """
}

test "a region with jutting words fits any frame" (
  speckled: fixtures.Speckled,
  columns: fixtures.Position,
  rows: fixtures.Position,
) {
  var app = at_last_choice(speckled.page())
  _ = app.choose()
  app.activate(:regions)
  for _ in 0..app.outline.rows.size {
    for is_zoomed in [false, true] {
      app.is_zoomed = is_zoomed
      var frame = Frame.new((columns, rows))
      draw(edit frame, app)
      expect frame.text().is_blank() == (columns == 0 or rows == 0)
    }

    app.move_cursor(1)
  }
}

test "zooming in clips a jutting box that's taller than the region" {
  page = fixtures.columns_with("word 500 700 625 1090 blot")
  var app = at_last_choice(fixtures.without(page, n => 1188 <= n < 1200 or 1206 <= n < 1218))
  _ = app.choose()
  app.is_zoomed = true
  expect app.find("w1200") and app.row().region.words.size == 6
  expect picture(app) == "\n\n\n#######################\n#"
}
