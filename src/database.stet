// The tables. `stet test` checks every statement in the program against them.
import server/db
import server/db_rules
import server/idempotency_sql

pub type Migrations {}

// At startup the server runs any of these that it hasn't run before. To change a table, add a step
// at the end, and never edit one that has run.
pub Migrations is db.Schema {
  steps = [
    // Another app has another id, so neither starts on the other's database.
    db.app_id("fde5bcc3420c0d44"),
    idempotency_sql.create_table,
    db.step(
      "create_account",
      """
        create table account (
          id bigserial primary key,
          name text not null,
          role text not null,
          token_hash bytea unique);
        insert into account (name, role) values ('admin', 'admin')
        """,
    ),
    db.step("create_region", "create table region (code text primary key, name text not null)"),
    db.step(
      "create_category_and_product",
      """
        create table category (
          code text primary key,
          name text not null,
          parent text references category deferrable initially deferred);
        create index category_by_parent on category (parent);
        create table product (
          code text primary key,
          name text not null,
          category text not null references category);
        create index product_by_category on product (category)
        """,
    ),
    db.step(
      "add_account_region",
      """
        alter table account
          add column region text references region,
          add constraint only_managers_have_a_region check ((role = 'manager') = (region is not null))
        """,
    ),
    db.step(
      "create_invoice_line",
      """
        create table invoice_line (
          invoice text not null,
          line bigint not null,
          date date not null,
          region text not null references region,
          product text not null references product,
          quantity numeric(16, 3) not null,
          amount numeric(15, 2) not null,
          primary key (invoice, line));
        create index invoice_line_by_date on invoice_line (date);
        create index invoice_line_by_region on invoice_line (region, date)
        """,
    ),
    db.step(
      "create_rebate",
      """
        create table rebate (
          rebate text primary key,
          date date not null,
          region text not null references region,
          product text not null references product,
          amount numeric(15, 2) not null);
        create index rebate_by_date on rebate (date);
        create index rebate_by_region on rebate (region, date)
        """,
    ),
    db.step(
      "create_unit_cost",
      """
        create table unit_cost (
          product text not null references product,
          valid_from date not null,
          cost numeric(19, 6) not null check (cost >= 0),
          primary key (product, valid_from))
        """,
    ),
    // This table's one row carries the next rule. On `category` itself, the rule would walk the
    // whole tree again for each row of a file.
    db.step(
      "create_category_tree",
      """
        create table category_tree (id boolean primary key check (id));
        insert into category_tree values (true)
        """,
    ),
    // The children are looked up in a JSON object that's built once. With a join, Postgres may scan
    // the table for each level, which takes minutes on a deep tree.
    db_rules.always(
      "tree_has_no_loop",
      "category_tree",
      """
        (select count(*) from category) = (
          with recursive rooted as (
            select root.code from category root where root.parent is null
            union all
            select jsonb_array_elements_text((
              select jsonb_object_agg(family.parent, family.codes) from (
                select child.parent, jsonb_agg(child.code) as codes from category child
                where child.parent is not null group by child.parent) family) -> rooted.code)
            from rooted)
          select count(*) from rooted)
        """,
    ),
    // ADMIN_TOKEN is this account's one token, so changing that setting ends all access to it.
    db.step(
      "first_admin_has_no_stored_token",
      """
        update account set token_hash = null where id = 1;
        alter table account
          add constraint first_admin_has_no_stored_token check (id <> 1 or token_hash is null)
        """,
    ),
    // The region and year of each invoice that has lines. A null stands for several, and matches no
    // load. An older build wouldn't keep this table up to date, so it must not start.
    db.step(
      "create_invoice_number",
      """
        create table invoice_number (number text primary key, region text, year bigint);
        insert into invoice_number
        select invoice,
          case when min(region) = max(region) then min(region) end,
          case when extract(year from min(date)) = extract(year from max(date))
            then extract(year from min(date)) end
        from invoice_line group by invoice
        """,
    ).block_rollback(),
    // A period is stored as it's listed, as in 2026-01-01..2026-03-31.
    db.step(
      "create_agreement",
      """
        create table agreement (
          agreement text primary key,
          region text not null references region,
          category text references category,
          product text references product,
          period text not null,
          amount numeric(15, 2) not null,
          first_day date not null generated always as (make_date(
            substr(period, 1, 4)::int, substr(period, 6, 2)::int, substr(period, 9, 2)::int)) stored,
          last_day date not null generated always as (make_date(
            substr(period, 13, 4)::int, substr(period, 18, 2)::int, substr(period, 21)::int)) stored,
          constraint has_category_or_product check ((category is null) <> (product is null)))
        """,
    ),
    // A null is the whole company. An older build would leave those out of a region's reports.
    db.step("allow_company_agreement", "alter table agreement alter column region drop not null")
      .block_rollback(),
    // A region's lines are scattered over the table, and a company-wide agreement reads them all,
    // a region at a time. With this index a report needn't visit the table.
    db.step(
      "index_figures_by_region",
      """
        create index concurrently if not exists invoice_line_figures on invoice_line (region, date)
          include (product, quantity, amount)
        """,
    ),
    db.step(
      "drop_invoice_line_by_region",
      "drop index concurrently if exists invoice_line_by_region",
    ).ignorable(),
  ]
}
