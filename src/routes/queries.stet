// What routes share in reading a query: refusing a parameter that they don't take, and paging.
import error
import url
import server/http { Request }

// The server ignores a parameter that no input reads, so a slip would ask for something else.
// `Inputs` is the record that the route reads from its query, or a tuple of several.
pub fn refuse_unknown<Inputs: Parameters>(request: Request) {
  for parameter in url.parse_query(request.target().cut('?').1 else "") {
    if not Inputs.has_parameter(parameter.name) {
      fail error.with_field(error.bad_request("isn't a parameter of this route"), parameter.name)
    }
  }
}

pub trait Parameters { has_parameter(name: Str) -> Bool uses nothing }

every tuple type is Parameters {
  fn has_parameter(name: Str) -> Bool {
    for _<Input> in Self {
      if Input.has_parameter(name) { return true }
    }

    false
  }
}

every record of Owned is Parameters {
  fn has_parameter(name: Str) -> Bool {
    for field in Self {
      if field.name == name { return true }
    }

    false
  }
}

pub type PageSize = Int where 1 <= it <= 1_000

// `after` is the `next` of the page before.
pub data Paging is http.Query { after: Text = "", limit: PageSize = 100 }

// Returns the page that's asked for, and its `next` if more follow. `items` are in order of `key`.
pub fn Paging.cut<T>(self, items: [T], key: fn(T) -> Text) -> ([T], Text?) {
  rest = items[items.partition_point(item => key(item) <= @after)..]
  page = rest.first_items(@limit)
  (page, if rest.size > page.size and page.last() is some(last) { some(key(last)) } else { none })
}
