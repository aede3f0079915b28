import test_tabs { css, open_tab, role, wait }
import ../rules/harbors { harbors }
import ../rules/lawful_plan { LawfulPlan }
import ./readings { link_warning }
import ./setups { link_with_chain, open_desk }

with test_tabs

const shared = "/?plan=the-gut_320.310.20_780.310.20_550.400.190_900.130.85"

test "sharing copies a whole link to the plan" {
  tab = open_tab("/?from=elsewhere#top")
  tab.click(role(:tab, "The Gut"))
  tab.type("Chain of Old Tub", "85")
  tab.click("Share this plan")
  address = tab.copied() else ""
  expect address.starts_with("http") and address.ends_with(shared)
}

type RefusingCopier {}

RefusingCopier is Copier {
  fn write(self, _text: Str) -> Copier.write { :refused }
}

test "if the clipboard is refused, a notice has the link, and stays"
    with Copier = RefusingCopier {} {
  tab = open_desk()
  tab.click("Share this plan")
  notice = "Copy this link: https://page.test{link_with_chain(200)}"
  expect tab.is_visible(notice) and tab.copied() is none
  wait(10s)
  expect tab.is_visible(notice)
}

test "a link opens its plan, and Undo brings back the player's own" {
  tab = open_tab("/")
  tab.click(role(:tab, "The Gut"))
  tab.type("Chain of Old Tub", "200")
  other = open_tab(shared)
  expect other.value("Chain of Old Tub") == "85"
  expect other.is_visible(link_warning)
  other.click("Undo")
  expect other.value("Chain of Old Tub") == "200"
}

test "in every harbor, a link comes through the address and is shared again as it was" {
  index = each(0..harbors.size)
  plan = LawfulPlan.of(index, harbors[index].pilots_plan) else panic("the pilot keeps the bylaws")
  address = "/?plan={link.write(plan)}"
  tab = open_tab(address)
  expect tab.texts(css("aside h2")) == [harbors[index].name]
  expect tab.texts(css(".length")) == plan.moorings.map(it => "{it.chain} m")
  tab.click("Share this plan")
  expect (tab.copied() else "").ends_with(address)
}

test "work on a shared plan survives a reload" {
  tab = open_tab(shared)
  tab.type("Chain of Old Tub", "120")
  tab.reload()
  expect tab.value("Chain of Old Tub") == "120"
}

test "a link that's cut short or breaks a bylaw is turned away" {
  ending = each("", "_900.130", "_900.130.301", "_560.400.85", "_9223372036854775807.130.85")
  tab = open_tab("/?plan=the-gut_320.310.20_780.310.20_550.400.190{ending}")
  expect tab.is_visible("That link has no plan that can be moored.")
  expect tab.texts(css("aside h2")) == ["Herring Sound"]
}

test "looking at a friend's plan costs neither one's own plan nor one's best" {
  tab = open_tab("/")
  tab.type("Chain of Kipper Row", "280")
  tab.visit(link_with_chain(260))
  expect tab.value("Chain of Kipper Row") == "260"
  tab.reload()
  expect tab.value("Chain of Kipper Row") == "280"
  expect tab.texts(css(".par")) == ["Your best, 450 m of chain, is more than the pilot's 440 m."]
}

test "a link with a chain or an anchor that the controls couldn't set is turned away" {
  mooring = each("520.310.258", "523.310.260", "520.311.260")
  tab = open_tab("/?plan=herring-sound_{mooring}_750.290.100_580.130.50_760.470.20")
  expect tab.is_visible("That link has no plan that can be moored.")
  expect tab.texts(css(".length")) == ["200 m", "100 m", "50 m", "20 m"]
}
