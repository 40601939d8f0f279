// See before_history.sh.
import assert from "node:assert/strict";
import { withServer } from "./built_server.mjs";

const number = 1001;

await withServer(async (signIn) => {
  const dayo = await signIn("dayo");

  async function call(name, body) {
    const response = await dayo(name, body);
    assert.equal(response.status, 200, name);
    return response.json();
  }

  const cause = async () => (await call("jobs/one", { number })).failures[0].causes[0];

  const saved = await cause();
  assert.deepEqual([saved.owner.name, saved.owner.chosen_by], ["Amaka", "Dayo"]);
  assert.deepEqual(saved.earlier_owners, []);
  assert.deepEqual(await call("history/of_job", { number }), []);

  const bisi = (await call("people/list", {})).find((person) => person.name === "Bisi");
  await call("dispatch/choose_owner", { seen: saved.standing, owner_id: bisi.id });
  const reassigned = await cause();
  assert.deepEqual(reassigned.earlier_owners, [saved.owner]);
  assert.deepEqual([reassigned.owner.name, reassigned.owner.chosen_by], ["Bisi", "Dayo"]);

  // It has no agreed time, and giving it one doesn't judge the trip that it had already made.
  const job = await call("jobs/one", { number });
  assert.deepEqual(job.agreed, {});
  const end = new Date((Math.floor(Date.now() / 60_000) + 60) * 60_000).toISOString();
  const change = { opened_after: job.intervention_count, agreed: { end } };
  await call("retiming/save", { number, change });
  const retimed = await call("jobs/one", { number });
  assert.equal(retimed.agreed.end, end);
  assert.ok(!("timing" in retimed.failures[0]));
}, "test/before_history.tar.gz");
