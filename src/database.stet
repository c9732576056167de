// The tables. `stet test` checks every statement in the program against them.
import server/db
import server/db_rules
import server/idempotency_sql

pub type Migrations {}

// At startup the server runs any of these that it hasn't run before. To change a table, add a step
// at the end, and never edit one that has run.
pub Migrations is db.Schema {
  steps = [
    // Another app has another id, so neither starts on the other's database. Only change it if you
    // copy this project to begin a new app.
    db.app_id("b1b4095a256a1689"),
    idempotency_sql.create_table,
    db.step(
      "create_account",
      """
        create table account (
          id bigserial primary key,
          name text not null,
          role text not null,
          token_hash bytea unique);
        insert into account (name, role) values ('admin', 'admin')
        """,
    ),
    db.step(
      "create_vocabulary",
      "create table vocabulary (id bigserial primary key, name text not null unique)",
    ),
    db.step(
      "create_release",
      """
        create table release (
          id bigserial primary key,
          vocabulary_id bigint not null references vocabulary,
          label text not null,
          term_count bigint not null,
          loaded_at timestamptz not null default now(),
          unique (vocabulary_id, label));
        create table term (
          release_id bigint not null references release,
          position bigint not null,
          code text collate "C" not null,
          name text not null,
          parents text[] not null,
          primary key (release_id, position),
          unique (release_id, code))
        """,
    ),
    db_rules.on_update("release_is_final", "release", "false"),
    db_rules.on_update("term_is_final", "term", "false"),
    db_rules.on_delete("term_is_kept", "term", "false"),
    db.step(
      "create_code_list",
      """
        create table code_list (
          id bigserial primary key,
          name text not null unique,
          drafted_on bigint not null references release,
          definition jsonb not null,
          revision bigint not null default 1,
          author_id bigint not null references account)
        """,
    ),
    // A version's codes are in its own row, so none can be added or removed without an update.
    db.step(
      "create_list_version",
      """
        create table list_version (
          list_id bigint not null references code_list,
          version bigint not null,
          release_id bigint not null references release,
          codes text[] not null,
          term_count bigint not null generated always as (cardinality(codes)) stored,
          reviewer_id bigint not null references account,
          approved_at timestamptz not null default now(),
          primary key (list_id, version))
        """,
    ),
    db_rules.on_update("version_is_final", "list_version", "false"),
    db_rules.on_delete("version_is_kept", "list_version", "false"),
    db_rules.on_insert(
      "version_has_reviewer",
      "list_version",
      "exists (select 1 from account where id = new.reviewer_id and role = 'reviewer')",
    ),
    db_rules.on_update(
      "approved_list_is_final",
      "code_list",
      "not exists (select 1 from list_version where list_id = old.id)",
    ),
    db_rules.on_insert(
      "version_has_later_release",
      "list_version",
      """
        new.version = 1 or exists (
          select 1 from list_version previous
          join release earlier on earlier.id = previous.release_id
          join release later on later.id = new.release_id
          where previous.list_id = new.list_id and previous.version = new.version - 1
            and later.vocabulary_id = earlier.vocabulary_id and later.id > earlier.id)
        """,
    ),
    // A release has a place for each of its terms, and commits only once all are filled. So there's
    // never room to add one later. These are triggers of our own, because db_rules does work for
    // each term, which more than doubles the time that a load takes.
    db.step(
      "term_has_place",
      """
        create function term_has_place() returns trigger
        language plpgsql set search_path from current as $$ begin
          if exists (
            select 1 from added join release on release.id = added.release_id
            where added.position not between 0 and release.term_count - 1
          ) then
            raise check_violation using constraint = 'term_has_place';
          end if;
          return null;
        end $$;
        create trigger term_has_place after insert on term referencing new table as added
        for each statement execute function term_has_place()
        """,
    ).ignorable(),
    // Without `enable_seqscan`, old statistics could have this read every release's terms.
    db.step(
      "release_is_whole",
      """
        create function release_is_whole() returns trigger
        language plpgsql set search_path from current set enable_seqscan = off as $$ begin
          if new.term_count <> (select count(*) from term where release_id = new.id) then
            raise check_violation using constraint = 'release_is_whole';
          end if;
          return null;
        end $$;
        create constraint trigger release_is_whole after insert on release initially deferred
        for each row execute function release_is_whole()
        """,
    ).ignorable(),
    db_rules.on_insert(
      "first_version_is_the_draft",
      "list_version",
      """
        new.version <> 1
          or exists (select 1 from code_list where id = new.list_id and drafted_on = new.release_id)
        """,
    ).ignorable(),
    db_rules.on_update("role_is_final", "account", "new.role = old.role").ignorable(),
    // A stored token would outlast a change of ADMIN_TOKEN. The rule comes first, so that an older
    // build which is still serving can't store another after this one is ended.
    db_rules.on_update(
      "first_admin_has_no_token",
      "account",
      "new.id <> 1 or new.token_hash is null",
    ).ignorable(),
    db.step("end_first_admin_token", "update account set token_hash = null where id = 1")
      .ignorable(),
    // An older build would give every version the draft's rules, and overlook an open amendment.
    db.step(
      "create_amendment",
      """
        create table amendment (
          id bigserial primary key,
          list_id bigint not null,
          version bigint not null,
          release_id bigint not null references release,
          definition jsonb not null,
          reason text not null,
          author_id bigint not null references account,
          status text not null default 'open',
          closed_by bigint references account,
          note text,
          foreign key (list_id, version) references list_version,
          constraint closed_by_someone check ((status = 'open') = (closed_by is null)),
          constraint rejected_with_note check ((status = 'rejected') = (note is not null)));
        create index amendment_by_list on amendment (list_id, id);
        create unique index one_open_amendment on amendment (list_id) where status = 'open'
        """,
    ).block_rollback(),
    db_rules.on_delete("amendment_is_kept", "amendment", "false"),
    db_rules.on_insert(
      "version_waits_for_amendment",
      "list_version",
      "not exists (select 1 from amendment where list_id = new.list_id and status = 'open')",
    ),
    db_rules.on_update(
      "amendment_is_only_closed",
      "amendment",
      """
        old.status = 'open'
          and (new.id, new.list_id, new.version, new.release_id, new.definition, new.reason, new.author_id)
            = (old.id, old.list_id, old.version, old.release_id, old.definition, old.reason, old.author_id)
        """,
    ),
    db_rules.on_update(
      "amendment_is_closed_by_role",
      "amendment",
      """
        exists (
          select 1 from account where id = new.closed_by
            and role = case when new.status = 'withdrawn' then 'author' else 'reviewer' end)
        """,
    ),
    db.step(
      "add_version_amendment",
      "alter table list_version add column amendment_id bigint references amendment",
    ),
    db_rules.on_update(
      "approved_amendment_has_version",
      "amendment",
      """
        new.status <> 'approved' or exists (
          select 1 from list_version
          where list_id = new.list_id and version = new.version + 1 and amendment_id = new.id)
        """,
    ),
    db_rules.on_insert(
      "version_is_its_amendment",
      "list_version",
      """
        new.amendment_id is null or exists (
          select 1 from amendment
          where id = new.amendment_id and status = 'approved' and list_id = new.list_id
            and version = new.version - 1 and release_id = new.release_id)
        """,
    ),
    // The rules about closing an amendment only see updates.
    db_rules.on_insert("amendment_begins_open", "amendment", "new.status = 'open'").ignorable(),
    // A foreign key would let one statement delete the row and insert it again with other rules.
    db_rules.on_delete(
      "approved_list_is_kept",
      "code_list",
      "not exists (select 1 from list_version where list_id = old.id)",
    ).ignorable(),
    // Work has to know how large a release is before it reads it. The database measures each one,
    // so that none is missed, even if an older build loads it.
    db.step(
      "create_release_extent",
      """
        create table release_extent (
          release_id bigint primary key references release,
          link_count bigint not null,
          name_bytes bigint not null,
          longest_code bigint not null);
        create function measure_release(id bigint) returns void
        language sql set search_path from current set enable_seqscan = off as $$
          insert into release_extent
          select id, coalesce(sum(cardinality(parents)), 0), coalesce(sum(octet_length(name)), 0),
            coalesce(max(octet_length(code)), 0)
          from term where release_id = id on conflict do nothing
        $$;
        create function release_is_measured() returns trigger
        language plpgsql set search_path from current as $$ begin
          perform measure_release(new.id);
          return null;
        end $$;
        create constraint trigger release_is_measured after insert on release initially deferred
        for each row execute function release_is_measured()
        """,
    ).ignorable(),
    db.step("measure_releases", "do $$ begin perform measure_release(id) from release; end $$")
      .ignorable(),
  ]
}
