// See before_inviters.sh.
import assert from "node:assert/strict";
import { withServer } from "./built_server.mjs";

await withServer(async (signIn) => {
  const admin = await signIn("admin");
  async function call(name, body) {
    const response = await admin(name, body);
    assert.equal(response.status, 200, name);
    return response.json();
  }
  const person = async (name) => (await call("people/list", {})).find((it) => it.name === name);

  const [dayo, tunde] = [await person("Dayo"), await person("Tunde")];
  assert.ok(tunde.is_invited);
  await call("people/set_role", { id: dayo.id, role: "office" });
  await call("people/set_disabled", { id: dayo.id, is_disabled: true });
  assert.deepEqual(await person("Tunde"), tunde);

  await call("people/withdraw", { id: tunde.id });
  assert.equal(await person("Tunde"), undefined);
}, "test/before_inviters.tar.gz");
