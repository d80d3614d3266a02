// The tables.
import server/db
import server/idempotency_sql

pub type Migrations {}

// At startup the server runs any of these that it hasn't run before. To change a table, add a step
// at the end, and never edit one that has run.
pub Migrations is db.Schema {
  steps = [
    db.app_id("ed08677d8d1f6d7c"),
    idempotency_sql.create_table,
    db.step(
      "create_account",
      """
        create table account (
          id bigserial primary key,
          name text not null,
          role text not null check (role in ('vendor', 'couple', 'planner')),
          token_hash bytea unique);
        insert into account (name, role) values ('Planner', 'planner')
        """,
    ),
    db.step(
      "create_need",
      """
        create table need (name text primary key);
        insert into need (name) values
          ('bar'), ('cake'), ('catering'), ('ceremony-site'), ('chairs'), ('flowers'),
          ('generator'), ('lighting'), ('linens'), ('music'), ('officiant'), ('photography'),
          ('restrooms'), ('security'), ('tables'), ('tent'), ('transport'), ('venue')
        """,
    ),
    db.step(
      "create_package",
      """
        create table package (
          id bigserial primary key,
          vendor_id bigint not null references account,
          terms jsonb not null);
        create index package_by_vendor on package (vendor_id, id)
        """,
    ),
    db.step(
      "create_wedding",
      """
        create table wedding (
          id bigserial primary key,
          couple_id bigint not null references account,
          date date not null,
          guests integer not null check (guests > 0),
          needs text[] not null);
        create index wedding_by_couple on wedding (couple_id, id)
        """,
    ),
    db.step(
      "create_shortlist_entry",
      """
        create table shortlist_entry (
          wedding_id bigint not null references wedding on delete cascade,
          package_id bigint not null references package on delete cascade,
          primary key (wedding_id, package_id));
        create index shortlist_entry_by_package on shortlist_entry (package_id)
        """,
    ),
    db.step(
      "first_planner_has_no_stored_token",
      """
        update account set token_hash = null where id = 1;
        alter table account add check (id <> 1 or token_hash is null)
        """,
    ).ignorable(),
    // A booking outlasts its package, so package_id isn't a foreign key. An older build mustn't
    // start, since it would let a couple move their date away from their bookings.
    db.step(
      "create_booking",
      """
        create table booking (
          wedding_id bigint not null references wedding on delete cascade,
          package_id bigint not null,
          vendor_id bigint not null,
          terms jsonb not null,
          primary key (wedding_id, package_id))
        """,
    ).block_rollback(),
    // With no cascade, not even an older build can delete a wedding's bookings along with it.
    db.step(
      "bookings_keep_their_wedding",
      """
        alter table booking
          drop constraint booking_wedding_id_fkey,
          add constraint booking_wedding_id_fkey foreign key (wedding_id) references wedding
        """,
    ).ignorable(),
  ]
}
