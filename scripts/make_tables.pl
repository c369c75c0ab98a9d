#!/usr/bin/env perl
# Prints character_tables.stet, to show where its numbers came from. The tables are part of the
# format, so they must never be made again from other data.
use v5.36;
use Unicode::Normalize qw(NFC getCombinClass);
use Unicode::UCD;

Unicode::UCD::UnicodeVersion() eq '14.0.0' or die "this needs Perl 5.36's Unicode 14 data\n";

my @visible = grep {
  /\p{Present_In=9.0}/ && /[\pL\pM\pN\pP\pS]/ && !/[\p{Default_Ignorable_Code_Point}\x{fffd}]/
} map { chr } 0x80 .. 0xd7ff, 0xe000 .. 0x10ffff;
my %is_visible = map { $_ => 1 } @visible;

sub is_small_form($c) { fc($c) eq $c && lc($c) eq $c && lc(uc $c) eq $c }
sub is_capital($c) { lc($c) ne $c && $is_visible{lc $c} && is_small_form(lc $c) && uc(lc $c) eq $c }
sub is_joining($c) { $c =~ /\p{NFC_Quick_Check=Maybe}/ }
sub is_accent($c) { $c =~ /[\x{300}-\x{36f}]/ }

sub print_list($comment, $name, $type, @items) {
  print "\n// $comment\npub const $name: [$type] = [\n";
  my $line = ' ';
  for my $item (@items) {
    if (length "$line $item," > 100 || $line =~ /\),$/) { say $line; $line = ' ' }
    $line .= " $item,";
  }
  print "$line\n]\n";
}

sub print_set($comment, $name, @chars) {
  my @edges;
  for my $code (map { ord } @chars) {
    if (@edges && $edges[-1] == $code) { $edges[-1]++ } else { push @edges, $code, $code + 1 }
  }
  print_list($comment, $name, 'u32', map { sprintf '0x%x', $_ } @edges);
}

print <<'END';
// What's known of the characters beyond ASCII. It was written by scripts/make_tables.pl.
//
// These tables decide how keys are spelled, so changing one would turn existing files into strays.
// That's why they're frozen here, and not read from a Unicode library that gains characters. They
// stop at Unicode 9, since some versions of APFS refuse later characters.
//
// A set is a rising list of the code points at which it starts and stops, in turn.
END

print_set('Visible letters, combining characters, numbers, punctuation and symbols, apart from U+FFFD.',
  'visible', @visible);
print_set('Characters such as U+00DF (sharp s), whose cases are not a simple pair.',
  'irregular_case', grep { !is_small_form($_) && !is_capital($_) } @visible);
print_set('Characters that NFC replaces, and the accents from U+0300 to U+036F that it may join to another.',
  'unsafe_under_nfc', grep { /\p{NFC_Quick_Check=No}/ || is_joining($_) && is_accent($_) } @visible);
print_set('Characters that NFD replaces.',
  'changed_by_nfd', grep { /\P{NFD_Quick_Check=Yes}/ } @visible);

my (@class_edges, @classes);
for my $code (0x80 .. 0x10ffff) {
  my $class = $is_visible{chr $code} ? getCombinClass($code) : 0;
  if ($class != ($classes[-1] // 0)) { push @class_edges, $code; push @classes, $class }
}
print_list('The code points at which the canonical combining class changes.',
  'class_edges', 'u32', map { sprintf '0x%x', $_ } @class_edges);
print_list('The class before the first of those, and then from each one on.',
  'classes', 'u8', 0, @classes);

my @signs = grep { is_joining($_) && !is_accent($_) && !/\p{Hangul}/ } @visible;
my @pairs;
for my $base (grep { getCombinClass(ord) == 0 && NFC($_) eq $_ } @visible) {
  my @joined = grep { NFC("$base$_") ne "$base$_" } @signs;
  push @pairs, map { sprintf '(0x%x, 0x%x)', ord $base, ord } @joined;
}
print_list('The pairs that NFC joins, in rising order, leaving out Hangul and accents up to U+036F.',
  'joining_pairs', '(u32, u32)', @pairs);

my @runs;
for my $capital (grep { is_capital($_) } @visible) {
  my ($code, $offset) = (ord $capital, ord(lc $capital) - ord $capital);
  my $step = abs($offset) == 1 ? 2 : 1;
  if (@runs && $runs[-1][3] == $offset && $runs[-1][1] + $step == $code) { $runs[-1][1] = $code }
  else { push @runs, [$code, $code, $step, $offset] }
}
print_list('Runs of capitals: the first, the last, the step, and the distance to each small letter.',
  'capital_runs', '(Int, Int, Int, Int)', map { sprintf '(0x%x, 0x%x, %d, %d)', @$_ } @runs);
