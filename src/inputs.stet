// Reads all that the options name, and makes a policy of it.
import ./command_line { Options, has_lengths_of }
import ./keep_option { is_kept_as_given, read_kept }
import ./lengths { Lengths }
import ./policy { Blocked, Conflict, Policy, Unkeepable }
import ./range_files { is_read_from, read_ranges }
import ./refusals { Failure }
import ./spans { Span }

// The policy has just what the options and their files say.
pub spec fn is_policy_of(policy: Policy, options: Options) -> Bool {
  is_read_from(policy.wanted, options.wanted)
    and is_read_from(policy.forbidden, options.forbid)
    and has_lengths_of(policy.lengths, options)
    and is_kept_as_given(policy.kept, options.keep)
}

spec fn has_conflict(options: Options) -> Bool {
  any read_ranges(wanted_files) returned wanted {
    any read_ranges(forbidden_files) returned forbidden {
      wanted_files == options.wanted and forbidden_files == options.forbid and any a in wanted {
        any b in forbidden { a.span.overlaps(b.span) }
      }
    }
  }
}

// Every allowed entry for some wanted address has a forbidden one.
spec fn has_blocked_address(options: Options) -> Bool {
  any Policy.of(wanted, forbidden, allowed, _) failed Blocked(_) {
    are_terms_of(options, wanted, forbidden, allowed)
  }
}

// Some kept prefix has a forbidden address, or a length that isn't allowed.
spec fn has_unkeepable_prefix(options: Options) -> Bool {
  any Policy.of(wanted, forbidden, allowed, kept) failed Unkeepable(_) {
    are_terms_of(options, wanted, forbidden, allowed) and is_kept_as_given(kept, options.keep)
  }
}

spec fn are_terms_of(
  options: Options,
  wanted: [Span],
  forbidden: [Span],
  allowed: Lengths,
) -> Bool {
  has_lengths_of(allowed, options)
    and (any read_ranges(files) returned listed {
      files == options.wanted and wanted == listed.map(range => range.span)
    })
    and (any read_ranges(files) returned listed {
      files == options.forbid and forbidden == listed.map(range => range.span)
    })
}

pub fn read_policy(options: Options) -> Policy {
  claim if succeeds { is_policy_of(result, options) }

  // What could be read is refused only if a wanted range overlaps a forbidden one, the allowed
  // lengths can't keep the two apart, or no list may have some kept prefix.
  claim if fails Failure { reason, .. } {
    if read_kept failed _ or read_ranges failed _ {
      reason == :bad_input
    } else {
      reason == :impossible
        and (has_conflict(options)
          or has_blocked_address(options)
          or has_unkeepable_prefix(options))
    }
  }

  kept = read_kept(options.keep)
  wanted = read_ranges(options.wanted)
  forbidden = read_ranges(options.forbid)
  Policy.of(
    wanted.map(range => range.span),
    forbidden.map(range => range.span),
    options.lengths(),
    kept,
  ) catch e {
    fail match e {
      Conflict(found) => refusals.conflict(found, wanted, forbidden)
      Blocked(found) => refusals.blocked(found, wanted, forbidden)
      Unkeepable(found) => refusals.unkeepable(found, forbidden)
    }
  }
}
