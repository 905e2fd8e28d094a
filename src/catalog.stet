// The names that orders and installations refer to. None is ever changed or removed, so a signed
// audit's evidence can show them without keeping a copy.
import error
import json { Json }
import sql { Row }
import server/db { Page, Tx }
import server/http { Created, SignedIn }
import server/verbs { Verbs }
import ./access { Admin, Bearer, Cataloger }
import ./fields { Added, Name, Paging, key_of }
import ./per_core { Cores, PerCore }

pub fn add_routes(edit router: http.Router<Bearer>) {
  router.read("GET /subsidiaries", list_subsidiaries)
  router.change("POST /subsidiaries", add_subsidiary)
  router.read("GET /products", list_products)
  router.change("POST /products", add_product)
  router.query("GET /products/:id/editions", list_editions)
  router.change("POST /products/:id/editions", add_edition)
}

data Named is Json { name: Name }
data Entry is Json, Row { id: Int, name: Text }

fn list_subsidiaries(_: SignedIn<Bearer>, paging: Paging) -> Page<Entry> {
  db.page<Entry>(access.subsidiaries(), "id", paging.page())
}

fn add_subsidiary(admin: Admin, edit tx: Tx, new: Named) -> Created<Added> {
  key = key_of(new.name)
  added = tx.execute_one<Added>("""
    insert into {access.subsidiaries_to_edit(admin)} (name, name_key)
    select {new.name}, {key}
    where not exists (select 1 from {access.subsidiaries()} where refolded_key = {key})
    on conflict (name_key) do nothing returning id
    """)
  Created(added else fail error.conflict("A subsidiary has that name.", code: "name_taken"))
}

pub fn check_subsidiaries(edit tx: Tx, ids: [Int]) {
  known = Set.of(tx.all<Int>("select id from {access.subsidiaries()} where id = any({ids})"))
  error.check(ids.all(id => known.has(id)), "No such subsidiary.", code: "unknown_subsidiary")
}

data ProductRow is Row { id: Int, name: Text, cores_per_unit: Cores?, minimum_cores: Cores? }

fn ProductRow.per_core(self) -> PerCore? {
  PerCore { cores_per_unit: try @cores_per_unit, minimum_cores: try @minimum_cores }
}

data EditionOf is Row { edition_id: Int, product: ProductRow }

// Each of these editions' terms, apart from those whose product isn't per core.
pub fn per_core_terms(edit tx: Tx, edition_ids: [Int]) -> Map<Int, PerCore> {
  found = tx.all<EditionOf>("""
    select edition.id as edition_id, product.* from {access.editions()}
    join {access.products()} on product.id = edition.product_id
    where edition.id = any({edition_ids})
    """)
  Map.of_pairs(found.filter_map(it => (it.edition_id, try it.product.per_core())))
}

data Product is Json { id: Int, name: Text, per_core: PerCore? }

fn list_products(_: SignedIn<Bearer>, paging: Paging) -> Page<Product> {
  found = db.page<ProductRow>(access.products(), "id", paging.page())
  items = found.items.map(row => Product { id: row.id, name: row.name, per_core: row.per_core() })
  Page { items, next: found.next }
}

data NewProduct is Json { name: Name, per_core: PerCore? = none }

fn add_product(caller: Cataloger, edit tx: Tx, new: NewProduct) -> Created<Added> {
  key = key_of(new.name)
  added = tx.execute_one<Added>("""
    insert into {access.products_to_edit(caller)} (name, name_key, cores_per_unit, minimum_cores)
    select {new.name}, {key}, {new.per_core?.cores_per_unit}, {new.per_core?.minimum_cores}
    where not exists (select 1 from {access.products()} where refolded_key = {key})
    on conflict (name_key) do nothing returning id
    """)
  Created(added else fail error.conflict("A product has that name.", code: "name_taken"))
}

// `rank` orders a product's editions, from older to newer. It grants no rights by itself.
pub data Edition is Json, Row { id: Int, product_id: Int, name: Text, rank: Int }

pub fn Edition.is_older_than(self, other: Edition) -> Bool {
  @product_id == other.product_id and @rank < other.rank
}

// Each of the editions that a request names, once.
pub fn editions(edit tx: Tx, ids: [Int]) -> List<Edition> {
  found = tx.all<Edition>("select * from {access.editions()} where id = any({ids}) order by id")
  error.check(found.size == Set.of(ids).size, "No such edition.", code: "unknown_edition")
  found
}

pub fn edition(edit tx: Tx, id: Int) -> Edition { editions(edit tx, [id])[0] }

fn list_editions(_: SignedIn<Bearer>, edit tx: Tx, id: Int, paging: Paging) -> Page<Edition> {
  product = error.found(tx.find<Entry>(access.products(), id))
  tx.page<Edition>(access.editions().where("product_id = {product.id}"), "rank, id", paging.page())
}

data NewEdition is Json { name: Name, rank: Int }

fn add_edition(caller: Cataloger, edit tx: Tx, id: Int, new: NewEdition) -> Created<Added> {
  product = error.found(tx.find<Entry>(access.products(), id))
  key = key_of(new.name)
  added = tx.execute_one<Added>("""
    insert into {access.editions_to_edit(caller)} (product_id, name, name_key, rank)
    select {product.id}, {new.name}, {key}, {new.rank}
    where not exists (
      select 1 from {access.editions()} where product_id = {product.id} and refolded_key = {key})
    on conflict do nothing returning id
    """)
  Created(
    added else fail error.conflict("An edition has that name or rank.", code: "edition_taken")
  )
}

// An edition at a subsidiary, with their names.
pub data Subject is Json, Row {
  subsidiary_id: Int,
  subsidiary: Text,
  product_id: Int,
  product: Text,
  edition_id: Int,
  edition: Text,
}

// To be joined by `edition_id` and `subsidiary_id`.
pub fn subjects() -> sql.Rows<Subject> {
  """
    select subsidiary.id as subsidiary_id, subsidiary.name as subsidiary, product_id,
      product.name as product, edition.id as edition_id, edition.name as edition
    from {access.editions()}
    join {access.products()} on product.id = edition.product_id
    cross join {access.subsidiaries()}
    """
}
