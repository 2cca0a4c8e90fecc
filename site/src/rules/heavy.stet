// Goes through all 52 weeks. The page builds this file as Wasm, which is about four times as fast
// at it, and only calls it in workers.
import ./customers { week_of_purchases }
import ./mix { Mix, Tray }
import ./ranking { Score }

// It takes a mix's packs, since a type that guards its own rules can't be passed to Wasm.
export fn weekly_scores(packs: Tray) -> List<Score> {
  claim result.size == 52
  claim every mix: Mix {
    if mix.packs == packs {
      every at in 0..52 { result[at] == Score.of(mix, week_of_purchases(at + 1)) }
    }
  }

  unpacked = Mix.from_packs(packs) else panic("the packs are a mix's")
  List.filled_by(52, at => Score.of(unpacked, week_of_purchases(at + 1)))
}
