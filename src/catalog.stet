// The regions that sales belong to.
import csv { Csv }
import json { Json }
import sql { Row }
import server/db { Page, Tx }
import server/http { SignedIn }
import server/owned
import server/verbs { Verbs }
import ./access { Analyst }
import ./upload { Code, Loaded, Name }

pub fn add_routes(edit router: http.Router<Text>) {
  router.read("GET /regions", list_regions)
  router.with(upload.limits, loads => { loads.change("POST /regions", load_regions) })
}

data Region is Csv, Json, Row { code: Code, name: Name }

fn list_regions(caller: SignedIn<Text>, paging: owned.Wanted<1000>) -> Page<Region> {
  db.page<Region>(access.regions(caller), "code", paging.page())
}

fn load_regions(analyst: Analyst, edit tx: Tx, request: http.Request, body: http.Body) -> Loaded {
  regions = upload.rows<Region>(request, body)
  upload.refuse_repeats(regions, region => region.code)
  loaded = tx.insert_all(
    access.regions_to_load(analyst),
    regions,
    "(code) do update set name = excluded.name",
  )
  Loaded { loaded }
}
