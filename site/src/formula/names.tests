import ./parser { parse }

fn asked(formula: Str) -> List<Text> { names_to_ask(parse(formula)).values() }

expect asked("IF(Cap>1,OR(Costs>1,NOT(ABS(COSTS-Rates!Fee)>2)),Tax)") == ["Costs", "Rates!Fee"]
expect asked("AND(B2>1,@Costs>1,Budget[Cost]>1,[@Cost]>1)").is_empty()
expect asked("LET(x,B2,y,Cap,AND(x>y,Costs>1))+LAMBDA(z,OR(z>1))") == ["Costs"]
