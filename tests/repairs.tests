// Tests that repair what a setup spoiler did.
import spoilers { Options, Pairing }
import ./support/searching { checked_search, culprits, headlines, search_suite }
import ./support/suites { Step, Test, named }

const login = named("login", [:sets(0)])
const relogin = named("relogin", [:sets(0)])
const logout = named("logout", [:clears(0)])
const dirty = named("dirty", [:sets(1)])
const tidy = named("tidy", [:clears(1)])
const profile = named("profile", [:needs_set(0), :needs_clear(1)])

test "a test that keeps the usual order working is named as a cleaner" {
  report = search_suite([login, dirty, tidy, profile])
  expect headlines(report) == """
    Missing setup: profile fails alone, and passes after login
    Spoiled setup: dirty undoes what login does for profile
    Cleaner: tidy hides what login + dirty does to profile
    Safe order: login, dirty, tidy, profile
    """
  cleaner = report.dependencies[2]
  expect cleaner.cancels == ["login", "dirty"]
  expect cleaner.passing.order == ["login", "dirty", "tidy", "profile"]
  expect cleaner.failing.order == ["login", "dirty", "profile"]
}

test "a repair is named even if no opening order shows it" {
  report = search_suite([login, dirty, profile, tidy], Options { pairing: each(Pairing.all) })
  expect culprits(report, "profile", :cleaner) == ["tidy"]
}

test "a test that's a setup by itself stays just that" {
  report = search_suite([login, logout, relogin, profile])
  expect culprits(report, "profile", :setup) == ["login", "relogin"]
  expect culprits(report, "profile", :setup_spoiler) == ["logout"]
  expect report.dependencies.size == 3
}

test "a repair is found between a spoiler and the setup that it would spoil" {
  picky_login = named("login", [:sets_unless(0, 1)])
  suite = [tidy, named("profile", [:needs_set(0)]), dirty, picky_login]
  [_, _, cleaner] = search_suite(suite, Options { pairing: :any_distance }).dependencies
    else panic("expected three dependencies")
  expect cleaner.cancels == ["dirty", "login"]
  expect cleaner.passing.order == ["dirty", "tidy", "login", "profile"]
}

// The cleaners that are named for `profile` by the pairing whose opening orders show least.
fn cleaners(suite: [Test]) -> List<Text> {
  culprits(search_suite(suite, Options { pairing: :any_distance }), "profile", :cleaner)
}

test "a test that protects setup is a cleaner, whether it has to run before or after that" {
  guard = named("guard", [each(Step.sets_unless(2, 0), Step.copies(0, 2))])
  expect cleaners([login, named("dirty", [:sets_unless(1, 2)]), profile, guard]) == ["guard"]
}

test "a repair is named though other tests undo it, and those have no role" {
  lasting = named("dirty", [:sets(1), :sets(2)])
  (reload, refresh) = (named("reload", [:copies(2, 1)]), named("refresh", [:copies(2, 1)]))
  suite = each(
    [login, lasting, profile, tidy, reload].list(),
    [refresh, login, lasting, tidy, profile, reload].list(),
  )
  report = search_suite(suite, Options { pairing: :any_distance })
  expect report.dependencies.flat_map(found => found.culprits) == ["login", "dirty", "tidy"]
}

test "a setup that's first seen as a repair is named as a setup" {
  names: List<Text> = ["login", "logout", "profile", "a", "relogin"]
  report = checked_search(names, Options { pairing: :any_distance }, order => {
    List.filled_by(order.size, at => {
      earlier = order[..at]
      is_logged_in = if earlier.has("login") {
        earlier.has("relogin") or not earlier.has("logout")
      } else {
        earlier == ["relogin"]
      }

      if order[at] != "profile" or is_logged_in { :passed } else { :failed }
    })
  })

  expect culprits(report, "profile", :setup) == ["login", "relogin"]
  expect culprits(report, "profile", :cleaner).is_empty()
}

type Part = bystander | logs_in | logs_out | dirties | tidies
type Parts = List<Part> where it.size <= 12

fn playing(part: Part, name: Str) -> Test {
  match part {
    :bystander => named(name)
    :logs_in => named(name, login.steps)
    :logs_out => named(name, logout.steps)
    :dirties => named(name, dirty.steps)
    :tidies => named(name, tidy.steps)
  }
}

fn names_playing(suite: [Test], model: Test) -> List<Text> {
  suite.filter(other => other.steps == model.steps).map(other => other.name).sorted()
}

// `dirty` comes after every test that tidies, since otherwise it might not be seen at all.
test "each test that sets up, spoils or repairs is named as that, and no other" (
  parts: Parts,
  login_at: u8,
  profile_at: u8,
  pairing: Pairing,
) {
  var suite = List.filled_by(parts.size, number => playing(parts[number], "t{number}")) + [dirty]
  suite.insert(Int(login_at) % (suite.size + 1), login)
  suite.insert(Int(profile_at) % (suite.size + 1), profile)
  report = search_suite(suite, Options { pairing, repeats: 2 })
  expect culprits(report, "profile", :setup) == names_playing(suite, login)
  expect culprits(report, "profile", :setup_spoiler)
    == (names_playing(suite, logout) + names_playing(suite, dirty)).sorted()
  expect culprits(report, "profile", :cleaner) == names_playing(suite, tidy)
}
