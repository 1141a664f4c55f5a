// Facts, filed under each company that they're about.
import ./records { CompanyCode, FactId }

pub type ByCompany = Map<CompanyCode, List<FactId>>

pub spec fn is_filed(filed: ByCompany, company: CompanyCode, fact: FactId) -> Bool {
  filed.get(company) is some(facts) and facts.has(fact)
}

pub fn file_under(edit filed: ByCompany, companies: [CompanyCode], id: FactId) {
  claim every company: CompanyCode {
    filed.has(company) == ((old filed).has(company) or companies.has(company))
  }

  claim every company: CompanyCode {
    every fact: FactId {
      is_filed(filed, company, fact)
        == (is_filed(old filed, company, fact) or (fact == id and companies.has(company)))
    }
  }

  for company in companies {
    edit facts = filed.get_or_insert(company, [])
    if facts.last() != id { facts.push(id) }  // A fact may name a company twice.
  }
}
