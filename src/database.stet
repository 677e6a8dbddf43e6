// The tables. They hold only what people entered. Matches are worked out when they're asked for.
import server/db
import server/idempotency_sql
import server/tables

pub type Migrations {}

// At startup the server runs any of these that it hasn't run before. To change a table, add a step
// at the end, and never edit one that has run.
pub Migrations is db.Schema {
  steps = [
    // Another app has another id, so neither starts on the other's database.
    db.app_id("017bb2cdb8086ae3"),
    idempotency_sql.create_table,
    db.step(
      "create_account",
      """
        create table account (
          id bigserial primary key,
          name text not null,
          role text not null,
          token_hash bytea unique);
        insert into account (name, role) values ('admin', 'manager')
        """,
    ),
    db.step(
      "create_supplier",
      """
        create table supplier (
          id bigserial primary key,
          name text not null,
          name_key text not null unique)
        """,
    ),
    db.step(
      "create_product",
      """
        create table product (
          id bigserial primary key,
          supplier_id bigint not null references supplier,
          name text not null,
          name_key text not null,
          unit text not null,
          pieces_per_crate integer,
          kilos_per_crate numeric(6, 3),
          average_piece_kilos numeric(6, 3),
          unique (supplier_id, name_key))
        """,
    ),
    db.step(
      "create_problem",
      """
        create table problem (
          id bigserial primary key,
          product_id bigint not null references product,
          day date not null,
          kind text not null,
          quantity numeric(8, 3) not null check (quantity > 0),
          unit text not null,
          ordered numeric(8, 3) not null check (ordered > 0),
          ordered_unit text not null,
          note text not null,
          unique (product_id, day, kind));
        create index problem_by_day on problem (day, id)
        """,
    ),
    db.step(
      "create_replacement",
      """
        create table replacement (
          id bigserial primary key,
          problem_id bigint not null references problem on delete cascade,
          day date not null,
          quantity numeric(8, 3) not null check (quantity > 0),
          unit text not null,
          unique (problem_id, day))
        """,
    ),
    db.step(
      "create_invoice",
      """
        create table invoice (
          id bigserial primary key,
          supplier_id bigint not null references supplier,
          number text not null,
          number_key text not null,
          first_day date not null,
          last_day date not null check (last_day >= first_day),
          unique (supplier_id, number_key));
        create table invoice_line (
          id bigserial primary key,
          invoice_id bigint not null references invoice on delete cascade,
          product_id bigint not null references product,
          first_day date not null,
          last_day date not null check (last_day >= first_day),
          quantity numeric(8, 3) not null check (quantity >= 0),
          unit text not null,
          unit_price numeric(9, 4) not null check (unit_price >= 0),
          ordered numeric(8, 3) check (ordered >= 0),
          ordered_unit text not null);
        create index invoice_line_by_invoice on invoice_line (invoice_id);
        create index invoice_line_by_product on invoice_line (product_id, last_day)
        """,
    ),
    db.step(
      "create_credit_note",
      """
        create table credit_note (
          id bigserial primary key,
          supplier_id bigint not null references supplier,
          number text not null,
          number_key text not null,
          first_day date not null,
          last_day date not null check (last_day >= first_day),
          unique (supplier_id, number_key));
        create table credit_line (
          id bigserial primary key,
          credit_note_id bigint not null references credit_note on delete cascade,
          product_id bigint references product,
          first_day date not null,
          last_day date not null check (last_day >= first_day),
          quantity numeric(8, 3) check (quantity > 0),
          unit text check ((unit is null) = (quantity is null)),
          amount numeric(11, 2) not null check (amount > 0));
        create index credit_line_by_note on credit_line (credit_note_id)
        """,
    ),
    db.step(
      "add_write_off",
      """
        alter table problem add column is_written_off boolean not null default false
        """,
    ),
    db.step(
      "add_write_off_figures",
      """
        alter table problem
          add column expected_at_write_off numeric(18, 2) check (expected_at_write_off >= 0),
          add column credited_at_write_off numeric(18, 2) check (credited_at_write_off >= 0)
        """,
    ),
    db.step(
      "add_pieces",
      """
        alter table invoice_line add column pieces integer
          check (pieces is null or (pieces > 0 and unit = 'kilo' and quantity > 0));
        alter table credit_line add column pieces integer
          check (pieces is null or (pieces > 0 and unit = 'kilo' and quantity is not null))
        """,
    ),

    // These bring older keys in line with `api.key_of`. If several rows would have the same key,
    // one of them gets it, and the others keep their own.
    db.step(
      "fold_supplier_keys",
      """
        update supplier set name_key = folded from (
          select min(id) as first_id,
            regexp_replace(regexp_replace(name_key, '–|—', '-', 'g'), '’|‘', '''', 'g') as folded,
            array_agg(name_key) as taken
          from supplier group by folded) alike
        where id = first_id and folded <> all(taken)
        """,
    ),
    db.step(
      "fold_product_keys",
      """
        update product set name_key = folded from (
          select min(id) as first_id,
            regexp_replace(regexp_replace(name_key, '–|—', '-', 'g'), '’|‘', '''', 'g') as folded,
            array_agg(name_key) as taken
          from product group by supplier_id, folded) alike
        where id = first_id and folded <> all(taken)
        """,
    ),
    db.step(
      "fold_invoice_keys",
      """
        update invoice set number_key = folded from (
          select min(id) as first_id,
            regexp_replace(regexp_replace(number_key, '–|—', '-', 'g'), '’|‘', '''', 'g') as folded,
            array_agg(number_key) as taken
          from invoice group by supplier_id, folded) alike
        where id = first_id and folded <> all(taken)
        """,
    ),
    db.step(
      "fold_credit_note_keys",
      """
        update credit_note set number_key = folded from (
          select min(id) as first_id,
            regexp_replace(regexp_replace(number_key, '–|—', '-', 'g'), '’|‘', '''', 'g') as folded,
            array_agg(number_key) as taken
          from credit_note group by supplier_id, folded) alike
        where id = first_id and folded <> all(taken)
        """,
    ),
  ]

  // These belong to the whole bistro, so any statement may name them.
  plain = tables.plain([
    "supplier", "product", "problem", "replacement", "invoice", "invoice_line", "credit_note",
    "credit_line",
  ])
}
