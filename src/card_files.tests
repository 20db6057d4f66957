import file_details
import system { FakeDisk }
import tasks

with Fs, Disk, FileInfo, FileControl = FakeDisk.new()

const card = cards.card_of("figure 1 for 1")
const card_text = "pairs 6\nfigure 1 for 1\n"

test "a name isn't free if an empty file, a folder or a broken link has it" {
  Fs.write_file("maypole-1.txt", "")
  io.make_folders("maypole-2.txt")
  file_details.make_symlink("nowhere", "maypole-3.txt")
  expect save(card) == 4 and io.read_text("maypole-4.txt") == card_text
  expect io.read("maypole-1.txt").is_empty() and not io.exists("nowhere")
}

test "a full disk leaves no file, even beside a copy of the same card" {
  expect save(card) == 1
  Fs.free_bytes = each(0, 5)
  expect save(card) is none and io.list_names(".") == ["maypole-1.txt"]
}

test "whichever change to the disk fails, there's a whole card just if it says so" {
  Fs.failing_changes = [each(0..10)]
  if save(card) is some(number) {
    expect io.list_names(".") == [name(number)] and io.read_text("maypole-1.txt") == card_text
  } else {
    expect io.list_names(".").is_empty()
  }
}

test "a power cut leaves the whole card or none" {
  Disk.power_loss_after = each(0..10)
  saved = save(card)
  Disk.restart(each(0..10))
  if saved is not none or io.exists("maypole-1.txt") {
    expect io.read_text("maypole-1.txt") == card_text
  }
}

test "cards that are saved at the same time each get a file" {
  lengths = [1, 2, 3]
  numbers = simulate(
    only: [],
    () => tasks.map(lengths, beats => save(cards.card_of("figure 1 for {beats}"))),
  )
  for index, number in numbers {
    saved = io.read_text("./{name(number else panic("it wasn't saved"))}")
    expect saved == "pairs 6\nfigure 1 for {lengths[index]}\n"
  }
}
