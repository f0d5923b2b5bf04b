// Parks passes from one head to another, and everyone can tell.
import test_tabs
import server/scenarios { checkpoint }
import ./council { Council, Said, mowing, new_council }
import ./main { play }
import ./town { approve, look_at, submit, write }

with scenarios, test_tabs

test "a head is told when another account has stood in for her, even one with her name" {
  play(() => {
    council = new_council()
    Council { town, dee, eve, ann, twin, .. } = council
    since = checkpoint()
    submit(ann.client, town.parks, mowing(100))
    approve(dee.client, town.parks)
    council.name_head(dee, twin)
    submit(twin.client, town.parks, mowing(60))
    approve(dee.client, town.parks)
    council.name_head(dee, ann)

    for head in [ann, twin] {
      expect head.mail(since).sorted()
        == ["Dee has replaced you as head of Parks.", "Parks: the ladder has been accepted."]
    }

    events: List<Text> = [
      "Ann handed it in",
      "Dee accepted it",
      "Ann changed it not the current head",
      "Ann handed it in not the current head",
      "Dee accepted it",
    ]
    for reader in [ann, eve] {
      expect council.said_to(reader) == Said { events, warns: true }
    }
  })
}

test "a head is told that another has changed her draft, until she changes it herself" {
  play(() => {
    council = new_council()
    Council { town, dee, ann, bo, .. } = council
    write(ann.client, town.parks, mowing(100))
    council.name_head(dee, bo)
    write(bo.client, town.parks, mowing(60))
    council.name_head(dee, ann)
    expect council.said_to(ann).warns
    expect not council.said_to(dee).warns and look_at(dee.client, town.parks).steps.is_empty()

    write(ann.client, town.parks, mowing(60))
    expect council.said_to(ann).warns
    write(ann.client, town.parks, mowing(60, title: "Cutting"))
    expect not council.said_to(ann).warns
  })
}

test "a head is mailed when her department is left with none, but not when it's renamed" {
  play(() => {
    council = new_council()
    Council { dee, eve, ann, bo, .. } = council
    since = checkpoint()
    council.change_parks(dee, parks => { parks.name = "Gardens" })
    expect [dee, eve, ann, bo].all(person => person.mail(since).is_empty())
    council.name_head(dee, none)
    expect ann.mail(since) == ["Dee has removed you as head of Gardens."]
    expect [dee, eve, bo].all(person => person.mail(since).is_empty())
  })
}
