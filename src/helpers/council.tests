// A town with two directors, for scenes in which Parks passes from one head to another.
import calls { Edit }
import test_tabs { css }
import server/scenarios { TestClient }
import ../../share/funding { Amount }
import ../../share/steps { Step }
import ../account
import ../state { Name }
import ./accounts { id_of, invited }
import ./town { Town, address_of, new_town, steps_of }

pub data Account { client: TestClient, id: Text, mailbox: Text }

// Dee and Eve are directors, Ann heads Parks, and Bo heads Roads. `twin` is called Ann too.
// `town` is run by Dee.
pub data Council {
  town: Town,
  dee: Account,
  eve: Account,
  ann: Account,
  bo: Account,
  twin: Account,
}

pub fn new_council() -> Council {
  town = new_town()
  Council {
    town,
    dee: called(town, town.director, "director", "Dee"),
    eve: called(town, invited("eve", :director).0, "eve", "Eve"),
    ann: called(town, town.ann, "ann", "Ann"),
    bo: called(town, town.bo, "bo", "Bo"),
    twin: called(town, invited("twin").0, "twin", "Ann"),
  }
}

fn called(town: Town, client: TestClient, mailbox: Str, name: Name) -> Account {
  person = Account { client, id: id_of(town.director, mailbox), mailbox }
  person.rename(name)
  person
}

pub fn Account.rename(self, name: Name) {
  _ = @client.send(Server.account.rename(Edit.of(@client.send(Server.account.me()).name, name)))
}

pub fn mowing(amount: Amount, title: Str = "Mowing") -> List<Step> { steps_of([(title, amount)]) }

pub fn Council.name_head(self, director: Account, head: Account?) {
  @town.run_by(director.client).change_parks(parks => { parks.head_id = head?.id })
}

// What the page for Parks says of who changed the ladder. The oldest event comes first.
pub data Said { events: List<Text>, warns: Bool }

pub fn Council.said_to(self, reader: Account) -> Said {
  tab = reader.client.open_tab(address_of(@town.parks))
  said = Said {
    events: tab.texts(css(".history p")).reversed(),
    warns: tab.is_visible("These steps were last changed by someone other than the current head."),
  }

  tab.close()
  said
}
