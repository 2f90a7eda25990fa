// These statements go straight to the database, as a later route's or another program's could.
import keys
import sql
import server/scenarios
import server/test_db
import ./main
import ./scenes { admin, load_catalog, with_server, with_token }

with scenarios
with Keys, keys.KeyChecks = scenes.fake_keys()

// Runs the statements as one transaction, and returns "saved" or why they were refused.
fn outcome(statements: [Sql]) -> Text {
  with db.Pool = db.new_pool(), db.Db = test_db.of_scene() {
    db.transaction(tx => {
      for statement in statements { tx.execute(db.unchecked(statement)) }
    }) catch e {
      return "{e}"
    }
  }

  "saved"
}

test "the database refuses a loop of categories, whoever writes it" {
  with_server(() => {
    load_catalog()
    loops: [Sql] = [
      "update category set parent = 'hot' where code = 'drink'",
      "update category set parent = 'hot' where parent is null",
      "insert into category values ('a', 'A', 'a')",
      "insert into category values ('a', 'A', 'b'), ('b', 'B', 'a')",
    ]
    for statement in loops { expect outcome([statement]).contains("tree_has_no_loop") }

    // Only the commit counts, so a parent and its child can change places.
    expect outcome([
      "update category set parent = 'hot' where code = 'drink'",
      "update category set parent = null where code = 'hot'",
    ]) == "saved"
  })
}

test "the database refuses a second copy of a row, and a product in no category" {
  with_server(() => {
    scenes.load_two_months()
    copies: [Sql] = [
      "insert into region select code, 'Copy' from region",
      "insert into category select code, 'Copy', null from category",
      "insert into product select code, 'Copy', 'drink' from product where code = 'tea'",
      "insert into unit_cost select product, valid_from, 99 from unit_cost",
      "insert into invoice_line values ('N1', 1, '2020-01-01', 'south', 'jam', 9, 9)",
      "insert into rebate values ('R1', '2020-01-01', 'south', 'jam', 9)",
    ]
    for statement in copies { expect outcome([statement]) == "it already exists" }
    expect outcome(["update product set category = 'gone'"])
      == "a link to another record doesn't allow this change"
  })
}

test "a token that was stored for the first admin ends, and the database refuses another" {
  store: Sql = "update account set token_hash = sha256('spare') where id = 1"
  other: Sql = "insert into account (name, role, token_hash) values ('bo', 'admin', sha256('own'))"
  test_db.run(main.main, Migrations.steps[..11], inserts: [store, other], () => {
    expect with_token("al", "spare").get("/accounts").status() == 401
    expect with_token("bo", "own").get("/accounts").status() == 200
    expect admin().get("/accounts").status() == 200
    expect outcome([store]) != "saved"
  })
}

test "an agreement that was stored when each needed a region keeps it" {
  stored: Sql = """
    insert into region values ('north', 'North');
    insert into category values ('hot', 'Hot', null);
    insert into agreement values ('A', 'north', 'hot', null, '2026-01-01..2026-03-31', 5)
    """
  test_db.run(main.main, Migrations.steps[..14], inserts: [stored], () => {
    expect scenes.verdict(scenes.load_agreements(["A,,hot,,2026,1"])) == "409 other_region"
    expect scenes.load_agreements(["C,,hot,,2026,1"]).status() == 200
    expect admin().get("/agreements").json_at("items.0")
      == `{"agreement":"A","region":"north","category":"hot","period":"2026-01-01..2026-03-31","amount":5.00}`
  })
}
