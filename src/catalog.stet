// Fabrics and their suppliers. Everyone who's signed in may keep these up to date.
import json { Json }
import sql { Row }
import server/db { Page, Tx }
import server/http { Created }
import server/verbs { Verbs }
import ./access { Employee }
import ./api { Added, Name, Paging }

pub fn add_routes(edit router: http.Router<Text>) {
  router.read("GET /suppliers", list_suppliers)
  router.change("POST /suppliers", add_supplier)
  router.change("PUT /suppliers/:id", replace_supplier)
  router.read("GET /fabrics", list_fabrics)
  router.change("POST /fabrics", add_fabric)
  router.change("PUT /fabrics/:id", replace_fabric)
}

// ## Suppliers

pub data Supplier is Json, Row { id: Int, name: Text, contact: Text }

type Contact = Text where it.char_count() <= 1000
data NewSupplier is Json { name: Name, contact: Contact }

fn list_suppliers(employee: Employee, paging: Paging) -> Page<Supplier> {
  db.page<Supplier>(access.suppliers(employee), "id", paging.page())
}

fn add_supplier(employee: Employee, edit tx: Tx, new: NewSupplier) -> Created<Added> {
  api.created(tx.execute_one<Added>("""
    insert into {access.suppliers(employee)} (name, contact) values ({new.name}, {new.contact})
    returning id
    """))
}

fn replace_supplier(employee: Employee, edit tx: Tx, id: Int, new: NewSupplier) {
  tx.must_change("""
    update {access.suppliers(employee)} set name = {new.name}, contact = {new.contact}
    where id = {id}
    """)
}

// ## Fabrics

data Fabric is Json, Row { id: Int, name: Text, supplier_id: Int }
data NewFabric is Json { name: Name, supplier_id: Int }

fn list_fabrics(employee: Employee, paging: Paging) -> Page<Fabric> {
  db.page<Fabric>(access.fabrics(employee), "id", paging.page())
}

fn add_fabric(employee: Employee, edit tx: Tx, new: NewFabric) -> Created<Added> {
  check_supplier(employee, edit tx, new.supplier_id)
  api.created(tx.execute_one<Added>("""
    insert into {access.fabrics(employee)} (name, supplier_id)
    values ({new.name}, {new.supplier_id}) returning id
    """))
}

fn replace_fabric(employee: Employee, edit tx: Tx, id: Int, new: NewFabric) {
  check_supplier(employee, edit tx, new.supplier_id)
  tx.must_change("""
    update {access.fabrics(employee)} set name = {new.name}, supplier_id = {new.supplier_id}
    where id = {id}
    """)
}

fn check_supplier(employee: Employee, edit tx: Tx, id: Int) {
  found = tx.all<Int>("select id from {access.suppliers(employee)} where id = {id}")
  api.check_found("supplier", [id], found)
}
