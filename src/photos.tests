import calls { ExportCall }
import random
import test_tabs { BrowserTab, css }
import server/scenarios { TestClient, anonymous, becomes_true, wait }
import ./account { joined, signed_in }
import ./changes
import ./hales {
  enter_four, on, open_entries, place_four, rank, record_hales, record_of, wait_until, week,
}
import ./items
import ./main { play }
import ./photos
import ./pictures { gif, upload_of }

fn setting(photo: Str, small_copy: Str) -> ExportCall<()> {
  Server.photos.set(1, upload_of("{gif} {photo}"), upload_of("{gif} {small_copy}"))
}

test "a small copy is as private as its photograph, and changes only with it" with scenarios {
  play(() => {
    four = enter_four()
    (historian, small) = (four.historian, "/photos/1/small")
    historian.send(setting("front", "small front"))
    expect joined("mal").get(small).status() == 403 and anonymous().get(small).status() == 401

    historian.send(setting("front", "forged"))
    expect four.di.get(small).contains("small front")
    historian.send(Server.photos.set(1, upload_of("{gif} back")))
    historian.send(setting("back", "forged"))
    expect four.di.get(small).status() == 404
    expect not four.di.send(Server.items.one(1)).has_small_copy

    historian.send(setting("side", "small side"))
    wait_until(on("03-31T12:00"))
    for photo in ["side", "top"] {
      expect signed_in("historian").send(setting(photo, "forged")) fails e
        and e.message.contains("Entries have closed")
    }

    di = signed_in("di")
    expect di.get("/photos/1").contains("{gif} side") and di.get(small).contains("small side")
  })
}

test "a small copy has to be a picture, of at most 50 KB" with scenarios {
  play(() => {
    historian = record_hales()
    for (small_copy, why) in [(Text("<script>"), "a picture"), (gif.pad_end(50_001), "too large")] {
      refused = Server.photos.set(1, upload_of(gif), upload_of(small_copy))
      expect historian.send(refused) fails e and e.kind is :invalid and e.message.contains(why)
    }

    expect historian.get("/photos/1").status() == 404
    historian.send(Server.photos.set(1, upload_of(gif), upload_of(gif.pad_end(50_000))))
    expect fetch(historian, "/photos/1/small").size == 50_000
  })
}

test "a photograph can have 8,000,000 bytes, and no more" with scenarios {
  set_time_limit(3m)
  play(() => {
    (historian, largest) = (record_hales(), gif.pad_end(8_000_000))
    historian.send(Server.photos.set(1, upload_of(largest)))
    expect historian.send(Server.photos.set(1, upload_of(largest + "x"))) fails e
      and e.message == "That file is too large."
    expect fetch(historian, "/photos/1") == largest.bytes
  })
}

// ## The screens

// A gray JPEG of noise, which is the hardest kind to make small. Its Huffman tables have one code,
// so each byte of its data is one coefficient, and it has a byte for each pixel.
fn jpeg(blocks_across: u16, blocks_down: u16, seed: Int) -> List<u8> {
  var file: List<u8> = [0xFF, 0xD8, 0xFF, 0xDB, 0, 67, 0, 8], rng = random.new(seed)
  file.grow_by(63, 1)
  file.extend([0xFF, 0xC0, 0, 11, 8])
  for blocks in [blocks_down, blocks_across] { file.put_be16(blocks * 8) }
  file.extend([1, 1, 0x11, 0])
  for table_id in [u8(0x00), 0x10] {
    file.extend([0xFF, 0xC4, 0, 20, table_id, 1])
    file.grow_by(15, 0)
    file.push(7)
  }

  file.extend([0xFF, 0xDA, 0, 8, 1, 1, 0, 0, 63, 0])
  var brightness = 0
  for _ in 0..Int(blocks_across) * Int(blocks_down) {
    step = 64 + rng.below(64)
    file.push(u8(if brightness > 0 { 127 - step } else { step }))
    brightness += if brightness > 0 { -step } else { step }
    for _ in 0..63 { file.push(u8(rng.below(128))) }
  }

  file + [0xFF, 0xD9]
}

fn upload_on_screen(historian: TestClient, item: Int, photo: [u8]) {
  tab = historian.open_tab("/items/{item}")
  tab.add_file("photo.jpg", "image/jpeg", photo)
  tab.type(css("input[type=file]"), "photo.jpg")
  expect becomes_true(30s, () => tab.count(css(".uploads li")) == 0)
  tab.close()
}

// The address of each picture on a screen, in the order of the catalog.
fn pictures_on(tab: BrowserTab) -> List<Text> {
  addresses = [1, 2, 3, 4].filter_map(item => {
    picture = css(`img[src^="/photos/` + "{item}" + `"]`)
    if tab.count(picture) == 0 { none } else { tab.attribute(picture, "src") }
  })

  expect addresses.size == tab.count(css("img"))
  addresses
}

fn fetch(client: TestClient, address: Str) -> List<u8> {
  reply = client.get(address)
  expect reply.status() == 200
  reply.bytes()
}

test "lists show three large photographs in 150 KB, and an item's own screen has the original"
    with scenarios, test_tabs {
  set_time_limit(3m)
  photos = [1, 2, 3].map(seed => jpeg(280, 220, seed))
  play(() => {
    four = enter_four()
    wait_until(on("03-05T12:00"))
    for index, photo in photos { upload_on_screen(four.historian, index + 1, photo) }
    for screen in ["/items", "/ranking"] {
      pictures = pictures_on(four.di.open_tab(screen))
      expect pictures.size == 3
      expect pictures.sum(address => Int(fetch(four.di, address).size)) <= 150_000
    }

    expect pictures_on(four.di.open_tab("/items/1")) is [own] and fetch(four.di, own) == photos[0]
  })
}

test "a new photograph is one change, which an open Ranking shows, and the same one again is none"
    with scenarios, test_tabs {
  set_time_limit(2m)
  play(() => {
    four = enter_four()
    upload_on_screen(four.historian, 1, jpeg(80, 60, 1))
    wait_until(on("03-10T12:00"))
    ranking = four.di.open_tab("/ranking")
    [first] = pictures_on(ranking) else panic("the letters have a picture")
    old_picture = fetch(four.di, first)
    for _ in 0..2 {
      upload_on_screen(four.historian, 1, jpeg(80, 60, 2))
      expect becomes_true(15s, () => pictures_on(ranking) == ["/photos/1/small?version=2"])
      expect fetch(four.di, "/photos/1/small?version=2") != old_picture
      expect four.di.send(Server.changes.list()).map(entry => entry.summary) == [
        "Replaced the photograph of item 1, “War letters”",
        "Added a photograph of item 1, “War letters”",
      ]
    }
  })
}

test "a photograph of any shape gets a small copy, and one that can't be read is kept without"
    with scenarios, test_tabs {
  set_time_limit(2m)
  play(() => {
    historian = record_hales()
    photos = [jpeg(1, 1, 1), jpeg(2_000, 1, 2), jpeg(1, 2_000, 3), concat([gif])]
    for index, photo in photos {
      upload_on_screen(historian, index + 1, photo)
      expect fetch(historian, "/photos/{index + 1}") == photo
    }

    expect historian.send(Server.items.list()).map(item => item.has_small_copy)
      == [true, true, true, false]
  })
}

test "no screen but an item's own fetches a picture of over 50 KB, however it was uploaded"
    with scenarios, test_tabs {
  set_time_limit(3m)
  (is_drawn, is_historian) = (each(false, true), each(false, true))
  play(() => {
    four = place_four()
    upload_on_screen(four.historian, 1, jpeg(60, 60, 1))
    four.historian.send(Server.photos.set(2, upload_of(gif + "x".repeat(50_000))))
    open_entries(four.historian)
    rank(four.di, [1, 2])
    if is_drawn {
      wait(week)
      _ = record_of(four.di)
    }

    viewer = if is_historian { four.historian } else { four.di }
    (tab, screens) =
      (viewer.open_tab("/"), "/ /items /ranking /tree /draw /register /changes /people")
    var shown = 0
    for screen in screens.words() {
      tab.visit(screen)
      for address in pictures_on(tab) {
        expect fetch(viewer, address).size <= 50_000
        shown += 1
      }
    }

    expect shown > 0
  })
}
