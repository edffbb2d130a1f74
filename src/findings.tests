import ./analysis/screening { Entrant, Screen }

type Word = gwen | tomos | awen
type Shape = poem | photo | long
data File { word: Word, shape: Shape }
data Listing { name: Word, contact: Word? }

fn File.text(self) -> List<u8> {
  match @shape {
    :poem => concat([@word.name])
    :photo => concat([[0xff], @word.name])
    :long => concat([" ".repeat(16 << 10), @word.name])
  }
}

fn Listing.screen(self) -> Screen {
  Screen(Entrant {
    names: [@name.name],
    contacts: if @contact is some(word) { [word.name] } else { [] },
  })
}

type Step = learn(File, Listing) | renew(File, held: File, Listing)
type Steps = List<Step> where it.size <= 6

test "whatever has been remembered, the findings are what screening gives" (
  steps: Steps,
  listing: Listing,
) {
  var findings = Findings(), files = List<File>()
  for step in steps {
    :learn(file, listed) | :renew(file, _, listed) = step
    files.push(file)
    if step is :renew(_, held, _) {
      findings.renew([file.text()], [digest_of(held.text())], listed.screen())
      expect findings.doubts.size <= 2
    } else {
      findings.learn(file.text(), listed.screen())
    }

    for screen in [listed.screen(), listing.screen()] {
      for each in files {
        expect findings.about(each.text(), screen) == screen.doubts(each.text())
      }
    }
  }
}

test "only a bulky text is remembered" {
  shape = each(Shape.all)
  var findings = Findings()
  findings.learn(
    File { word: :gwen, shape }.text(),
    Listing { name: :gwen, contact: none }.screen(),
  )
  expect findings.doubts.is_empty() == (shape is :poem)
}
