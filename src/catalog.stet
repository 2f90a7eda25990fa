// The regions that sales belong to.
import json { Json }
import sql { Row }
import server/db { Page }
import server/http { SignedIn }
import server/owned
import server/verbs { Verbs }
import ./access

pub fn add_routes(edit router: http.Router<Text>) { router.read("GET /regions", list_regions) }

data Region is Json, Row { code: Text, name: Text }

fn list_regions(caller: SignedIn<Text>, paging: owned.Wanted<1000>) -> Page<Region> {
  db.page<Region>(access.regions(caller), "code", paging.page())
}
