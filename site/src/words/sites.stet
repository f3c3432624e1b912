// The sites whose forms the players have to get past.
import ../rules/game { Game }

pub table Site | title: Str          | address: Str                       | pitch: Str {
  goatmail     | "Goatmail"          | "goatmail.example/sign-up"         | "The inbox that eats everything."
  toaster      | "Toastr Cloud"      | "toastr.example/pair-your-toaster" | "An account is now required for toast."
  bank         | "First Duck Bank"   | "duckbank.example/open-account"    | "We're good with bills."
  parking      | "Parkly"            | "parkly.example/just-ten-minutes"  | "You only wanted to park."
  ministry     | "Ministry of Forms" | "forms.example/form-request-form"  | "Apply here to apply."
  soup         | "Soup Weekly"       | "soupweekly.example/keep-reading"  | "Sign up to see the last ingredient."
  socks        | "SockSync"          | "socksync.example/left-foot"       | "Each foot needs its own account."
}

pub fn site_of(game: Game) -> Site { Site.all[(game.seed + game.form()) % Site.all.size] }
