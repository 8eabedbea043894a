// Reads back what the server sends: a result, a picture or a page.
import json { Json }
import server/scenarios { TestClient }
import ./seen { Picture }

pub data Parameters is Json {
  reading_count: Int,
  spacing: Int,
  area_fraction: F64,
  expected_count: F64,
  sigma: F64,
}

pub data Level is Json { sigmas: Int, count: F64 }
pub data Node is Json { trend: F64, plunge: F64, count: Int }
pub data Result is Json { parameters: Parameters, levels: List<Level>, nodes: List<Node> }

pub fn result_of(member: TestClient, dataset: Str) -> Result {
  json.try_decode<Result>(member.get("{dataset}/result").body) else panic("it's a result")
}

// The counts at spacing 90 are those of north, east, south, west and the center.
pub fn Result.counts(self) -> List<Int> { @nodes.map(node => node.count) }

pub fn picture_of(member: TestClient, dataset: Str, query: Str = "") -> Picture {
  reply = member.get("{dataset}/net.svg{query}")
  expect reply.status() == 200 and reply.header("content-type").starts_with("image/svg+xml")
  Picture(reply.body)
}

pub fn dataset_count(member: TestClient, team: Str) -> Int {
  member.get("{team}/datasets").int_at("datasets.size")
}

// Returns each value that follows `opening` in a page, up to its closing quote. An attribute may be
// in either kind of quotes.
pub fn values_after(page: Str, opening: Str) -> List<Text> {
  page.replace("'", "\"")
    .split_text(opening)
    .list()[1..]
    .map(rest => rest.cut('"').0.replace("&amp;", "&"))
}

// Returns the rows of the team's table that are below its headings, which are newest first.
pub fn table_rows(member: TestClient, team: Str) -> List<Text> {
  member.get("{team}/upload").body.split_text("<tr>").list()[2..].map(row => copy row)
}
