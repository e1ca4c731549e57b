// The game's instructions. The numbers come from the rules, so they can't fall out of step.
import ./plan { max_reserve, max_swap_age }
import ./rules { Batch, Charge, bay_count, last_day }

pub const welcome = """
  Guess the Failing Drives
  Keep racks of ageing drives running, and work out when to swap them.

  """

pub fn instructions() -> Text {
  lead_times = Batch.all.map(batch => "{batch.letter} {batch.lead_days}").join(", ")
  prices = Charge.all.map(charge => "  {charge.title.pad_end(18)} {charge.price}").join("\n")
  """
    You run {bay_count} drives in mirrored pairs for {last_day} days. Each batch wears out
    along its own hidden curve, and each bay takes spares of its own batch only.
    A failure while the mirror partner is down loses data. About half of all
    failures give a few days' warning, and some warnings are false alarms.
    You can't swap a working drive while its partner is down.
    Spares are kept spinning, so they age on the shelf and can die there.
    Days for an order to arrive: {lead_times}.

    Commands:
      new [SEED]       start a game; the same seed gives the same fleet
      status           what needs attention today
      racks            every bay and spare, with ages
      history          the ages at which each batch has failed so far
      order BATCH [N]  buy spares, as in: order A 2
      swap BAY...      fit the oldest spares, as in: swap 101 203
      plan BATCH AGE KEEP
                       give a batch a standing plan, as in: plan A 40 2
      plan BATCH off   remove a batch's plan
      plan             list your plans
      wait [DAYS]      move on, stopping early at news that needs you
      end              finish now, and see the curves and your costs
      quit             leave, which abandons the game

    Plans act as each day closes, after you do, and at the same prices. A plan
    replaces its batch's failed drives, swaps those that have reached AGE (1 to
    {max_swap_age}, or never), and orders ahead, with KEEP spares (0 to {max_reserve}) in reserve.
    It ignores warnings. A wait stops for a warning, a data loss or any news of
    a batch without a plan, and on the day after a plan fits a spare that has a
    warning. The final report grades each batch's last AGE.

    Points that you pay for each of these (the fewer the better):
    {prices}
    A working drive that you swap wastes all the days that it had left.
    Only a game that reaches day {last_day} is scored.

    """
}
