// What all of the routes have in common.
import error
import json { Json }
import sql { Row }
import server/http
import server/owned
import ./hierarchy { Code }

pub type Name = Text where 1 <= it.char_count() <= 200

// The reply to a request that adds a row.
pub data Added is Json, Row { id: Int }

// Reads a page's `after` and `limit` from the query string.
pub type Paging = owned.Wanted<100>

// The limits of a route that reads whole releases, or that may be sent most of one's codes. The
// memory is for a report in which every term of the largest release is replaced.
pub const heavy = http.Options { max_body: 128 << 20, memory: 4 << 30, cpu: 10s, time_limit: 5m }

// Returns `refusal` with the terms that it's about, which go in the reply but not in the log.
pub fn about_terms(take refusal: error.Error, codes: [Code]) -> error.Error {
  error.with_sentence(refusal, "terms", codes.map(code => ("code", "{code}")))
}

data TermsRefusal is Json { error: Text, code: Text, terms: List<Text> }

// Makes the response for every failure.
pub fn errors(request: http.Request, e: error.Error) -> http.Response {
  (_, values) = e.sentence() else return http.json_errors(request, e)
  terms = values.map(((_, code)) => code)
  http.json(e.status, json.encode(TermsRefusal { error: e.public_message(), code: e.code, terms }))
}
