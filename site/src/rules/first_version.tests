// Saved bests and links hold only a run's inputs, so they last only while the coats and the skating
// stay exactly as they are. Everything here was recorded from the first version. If one of these
// tests fails, people's ghosts would no longer finish: undo the change, and don't record them anew.
import codec
import sha256 { Sha256 }
import ./challenge { Challenge }
import ./course { Course }
import ./designs { Design }
import ./input { Heading, Input }
import ./pattern { Pattern }
import ./run { Run }
import ./tailor { tailors_tape }

// A run on each coat and on each design of daily coat, with its ticks. They shove by turning
// sharply as well as by braking.
pub const old_links: List<(Text, Int)> = [
  ("understudy-e40c1m31", 72),
  ("arlecchino-e37c1m36d74p37f37n58Q31", 311),
  ("columbine-c74h37b74g37a37h37a37o22g52j37e37i37e37j36Q31", 622),
  ("pierrot-e35g35b35o35g35h35c35i35c35d15Q31b24c35o45g31", 496),
  ("scaramouche-c36b36g36a36k36j22b50e36p36d36a36f36p36g36f18Q31k39c31", 623),
  (
    "innamorata-g38i38d38i38c38d15l61a38e38a38e38a38e38p38o10Q31o35a38l38k6d32k38j38e38l38e38h26p31",
    969,
  ),
  ("pantalone-g37i37d37j37c37d18l56h37f19Q31g24k37f37b40k34b74m37c37a37f37a37g37h13o61c44Q31", 963),
  (
    "finale-g38e38j38e38h38c38h38d38i38b38k38j11c65o38d38b38g38a38d38o38d38o38g38f22n54i38g38l38g38j38e38k38e38c17Q31a66f38p38b38n36f40n76b38d2i36m38i38m38h38m38h37Q31",
    1968,
  ),
  ("day20825-c56b28g28b28h28o52g32h28c28j52b32i28h56m28p50Q31", 585),
  ("day20826-c37a37g37o37n12g62b37c1k36h37m37h37j37e37j37e37k37p37o10Q31g33i37m9a31", 780),
  (
    "day20827-c28b28g28a28d28o28f28g25o31g28h28e28j28f28i28e28i28e28j28e28k54c58p28f28a28d28o48Q31o33m28b28l28c60k52h28n28j28m28h28l28g28n28o26g31",
    1373,
  ),
  (
    "day20828-c78h39a39d39o39d39a39f39g11o67j39g39h39c37m41i39m39h39l39h39n39i39m39h39m39h39m39p28Q31e19f39a39g39c39i39d39h39b39k57c60o39d39a39g39l39g40o77j39p39n39b39m39a39m39b39m39a39l39c39b19Q31",
    2429,
  ),
  (
    "day20829-c66h33b33c33p33e33b33n33p20h46f33j33f33i33e33i33e33i33e33i33e33i33d33k54c45p30Q31",
    952,
  ),
]

test "the first version's links still mend their coats, on the same tick" {
  (text, ticks) = each(old_links)
  expect Challenge.from_text(text)?.tape.ticks() == ticks
}

fn letters(pattern: Pattern) -> Text {
  pattern.colors.map(color => "{Char(color.letter)}").join("")
}

fn slipped(key: Str) -> Text {
  letters((Course.from_key(key) else panic("the key names a course")).slipped_coat().worn)
}

test slipped {
  "understudy"  => "gCgCCgCggCCCCgggg"
  "arlecchino"  => "CpCgpgFFCppgFFCgC"
  "columbine"   => "sCCssspCCCCpsCppCCCppCsCMpsspCC"
  "pierrot"     => "pCpMppMMppMMMppCMMppMMppMMppCMM"
  "scaramouche" => "FgCFpFggppFgFCpFpFCpppgCCCCgpCg"
  "innamorata"  => "ssspsppCsspCCpCspCCCpppCgCCsCCCCppCCCpspCppssCCss"
  "pantalone"   => "MMpMFMCppMFpCCpMppgCppMCCCpppCMpMMppMMFMMpFFFMMFF"
  "finale"      => "CgFMCpsCgsMMFpFgsgppCFsCMgMMFpCFMsgggsppFFpMCsMsC"
  "day20827"    => "FMMFFFMppMMMppppppCCCpMCgCMMpCCMppCppMMMMpMFFFpMF"
}

fn fingerprint(hash: Sha256) -> Text { codec.hex(hash.digest()[..8]) }

test "two years of daily coats have the patterns and the slips that they always had" {
  set_time_limit(120s)
  var hash = Sha256()
  for day in 20_800..21_530 {
    coat = Course.daily(u32(day)).slipped_coat()
    hash.add("{letters(coat.wanted)} {letters(coat.worn)}\n")
  }

  expect fingerprint(hash) == "f4e3992f502fa302"
}

// Blunders about a coat for five minutes, and notes every bit of the button's place and speed on
// every tick. That catches a change which is too slight to spoil any of the links above.
fn blunder(design: Design) -> Text {
  var run = Run(Course.wardrobe(design).slipped_coat()), hash = Sha256(), dice = 1 + Int(design)
  for _ in 0..1000 {
    dice = dice * 48_271 % 2_147_483_647
    input = Input { heading: Heading.of(dice % 18), is_braking: dice / 18 % 5 == 0 }
    var trail = List<u8>()
    for _ in 0..1 + dice / 90 % 60 {
      run.step(input)
      (position, velocity) = (run.skater.position, run.skater.velocity)
      for number in [position.x, position.y, velocity.x, velocity.y] {
        trail.put_be64(number.bits())
      }
    }

    hash.add(trail)
  }

  "{run.shoves} shoves, {fingerprint(hash)}"
}

test blunder {
  :understudy  => "87 shoves, dd8556acc51300cd"
  :arlecchino  => "66 shoves, 694171f45094b5ab"
  :columbine   => "86 shoves, 87faa1c303f137b7"
  :pierrot     => "83 shoves, 59689f9da9ea68e3"
  :scaramouche => "73 shoves, 02754390ddf911ad"
  :innamorata  => "91 shoves, 59cf1908f4c0d17f"
  :pantalone   => "115 shoves, e77ce9e7557346d0"
  :finale      => "104 shoves, 81ff06246f86b785"
}

// A star that's been saved for beating him would mean something else if these changed.
test "the Tailor's times are what they always were" {
  times =
    Design.all.map(design => tailors_tape(Course.wardrobe(design).slipped_coat())?.ticks() else 0)
  expect times == [262, 598, 842, 1030, 1021, 1485, 1663, 2370]
}
